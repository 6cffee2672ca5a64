Balance point: -2.9 °C. Below it the pump falls short, and backup is needed.

Outdoor °C       Group
-11.0 and below  backup needed: off, evaporating too low
-10.9 to -3.0    backup needed
-2.9 to 16.9     pump alone
17.0 and above   no demand

Outdoor  Hours  Demand   Evap  Cond  Output  Power   COP  Backup  Group
     °C             kW     °C    °C      kW     kW            kW
     -5    761    5.50  -21.3  36.8    4.79   1.86  2.57    0.71  backup needed
   -4.4    700    5.35  -20.9  37.0    4.84   1.88  2.58    0.51  backup needed
      1    650    4.00  -17.7  38.7    5.35   1.98  2.70    0.00  pump alone

Group          Hours
no demand          0
pump alone       650
backup needed   1461
unsolved           0
total           2111

Energy                    kWh
heat demand           10530.5
  met by the pump      9629.2
  met by the backup     901.3
  unsolved                0.0
electricity            4592.9
  used by the pump     3691.6
  used by the backup    901.3

Seasonal COP, with the backup: 2.29
