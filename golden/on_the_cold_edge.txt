Balance point: -17.6 °C. Below it the compressor is off, and backup is needed.

Outdoor °C       Group
-17.7 and below  backup needed: off, evaporating too low
-17.6 to 16.9    pump alone
17.0 and above   no demand

Outdoor  Hours  Demand   Evap  Cond  Output  Power   COP  Backup  Group
     °C             kW     °C    °C      kW     kW            kW
  -17.7     10    3.47      -     -    0.00   0.00     -    3.47  backup needed: off, evaporating too low
  -17.6     20    3.46  -23.2  31.1    4.59   1.71  2.69    0.00  pump alone
      0    100    1.70   -7.3  38.9    7.95   1.91  4.17    0.00  pump alone

Group          Hours
no demand          0
pump alone       120
backup needed     10
unsolved           0
total            130

Energy                  kWh
heat demand           273.9
  met by the pump     239.2
  met by the backup    34.7
  unsolved              0.0
electricity           101.2
  used by the pump     66.5
  used by the backup   34.7

Seasonal COP, with the backup: 2.71
