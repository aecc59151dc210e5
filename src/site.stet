// The cells on which homes can stand.

import ./frame { max_cells }
import ./site_weight { SiteWeight }

// The most homes that a cell may get.
pub type Room = Int where it >= 0

// No district has more homes than this.
pub const no_limit = Int.max_value()

// A row or a column. Millions of sites may be sorted, and 32 bits for each keep a site to 32 bytes.
type ShortIndex = u32 where it < max_cells

// A suitable cell. Its room is no_limit if its land use has no ceiling.
pub data Site { row: ShortIndex, column: ShortIndex, weight: SiteWeight, room: Room }

pub spec fn are_apart(sites: [Site]) -> Bool { sites.all_distinct(site => (site.row, site.column)) }

pub spec fn total_room(sites: [Site]) -> Int { sites.sum(site => site.room) }

pub spec fn total_site_weight(sites: [Site]) -> Int { sites.sum(site => site.weight.value()) }

pub spec fn Site.without_limit(self) -> Site { Site { ..self, room: no_limit } }

pub spec fn without_limits(sites: [Site]) -> [Site] { sites.map(site => site.without_limit()) }
