Westerkwartier: 420 homes on 7.64 ha, and 0.00 ha has no land use
Oosthaven: 275 homes on 6.00 ha, and 1.00 ha has no land use
De Plas: the district has no suitable cell: 6 cells are excluded, 0 have no land use and 0 are off the grid
   22   35  134  105    0    0
   34    0  126   26    0    0
   35   34   30    0    0    0
    0   35   27   26   26    0
Westerkwartier: half of the homes have at most 60 dB and 90% at most 61 dB, and 1.00 ha has no noise value
Oosthaven: half of the homes have at most 66 dB and 90% at most 67 dB, and 0.00 ha has no noise value
