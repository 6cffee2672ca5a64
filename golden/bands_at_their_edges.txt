Balance point: -8.0 °C. Below it the pump falls short, and backup is needed.

Outdoor °C       Group
-20.1 and below  backup needed: off, evaporating too low
-20.0 to -8.1    backup needed
-8.0 to 16.9     pump alone
17.0 and above   no demand

Outdoor  Hours  Demand  Evap  Cond  Output  Power   COP  Backup  Group
     °C             kW    °C    °C      kW     kW            kW
-5 to 0     37    4.49  -7.3  37.6    7.39   2.14  3.45    0.00  pump alone
 0 to 5  11.25    4.11  -6.0  38.2    7.65   2.17  3.52    0.00  pump alone
5 to 10      7    3.00  -2.4  40.0    8.40   2.27  3.70    0.00  pump alone

Group          Hours
no demand          0
pump alone     55.25
backup needed      0
unsolved           0
total          55.25

Energy                  kWh
heat demand           233.6
  met by the pump     233.6
  met by the backup     0.0
  unsolved              0.0
electricity            67.2
  used by the pump     67.2
  used by the backup    0.0

Seasonal COP, with the backup: 3.47
