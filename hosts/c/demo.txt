Westerkwartier: 420 homes on 7.64 ha, and 0.00 ha has no land use
Oosthaven: 275 homes on 6.00 ha, and 1.00 ha has no land use
De Plas: the district has no suitable cell: 6 cells are excluded, 0 have no land use and 0 are off the grid
   25   39  118  105    0    0
   39    0  114   26    0    0
   39   39   32    0    0    0
    0   39   28   26   26    0
Westerkwartier's homes:
  192 below 55 dB
  199 from 55 to below 65 dB
    0 at 65 dB or more
   29 with no noise value
    0 off the noise grid
  half have at most 55 dB and 90% at most 63 dB, and the energy mean is 57.7 dB
Oosthaven's homes:
    6 below 55 dB
  152 from 55 to below 65 dB
  117 at 65 dB or more
    0 with no noise value
    0 off the noise grid
  half have at most 64 dB and 90% at most 68 dB, and the energy mean is 65.6 dB
