Balance point: -8.7 °C. Below it the pump falls short, and backup is needed.

Outdoor °C       Group
-20.1 and below  backup needed: off, evaporating too low
-20.0 to -8.8    backup needed
-8.7 to 16.9     pump alone
17.0 and above   no demand

Outdoor  Hours  Demand   Evap  Cond  Output  Power   COP  Backup  Group
     °C             kW     °C    °C      kW     kW            kW
    -18     50    8.75  -23.0  29.3    4.83   1.71  2.82    3.92  backup needed
    -12    200    7.25  -17.0  29.3    5.91   1.81  3.26    1.34  backup needed
     -6    700    5.75  -12.0  29.3    6.87   1.87  3.67    0.00  pump alone
      4   1500    3.25   -4.0  30.7    8.65   1.95  4.44    0.00  pump alone
     12   1000    1.25    2.2  32.5   10.20   1.99  5.12    0.00  pump alone

Group          Hours
no demand          0
pump alone      3200
backup needed    250
unsolved           0
total           3450

Energy                    kWh
heat demand           12037.5
  met by the pump     11572.8
  met by the backup     464.7
  unsolved                0.0
electricity            3352.8
  used by the pump     2888.1
  used by the backup    464.7

Seasonal COP, with the backup: 3.59
