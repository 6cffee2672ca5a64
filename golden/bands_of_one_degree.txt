Balance point: -8.0 °C. Below it the pump falls short, and backup is needed.

Outdoor °C       Group
-20.1 and below  backup needed: off, evaporating too low
-20.0 to -8.1    backup needed
-8.0 to 16.9     pump alone
17.0 and above   no demand

   Outdoor  Hours  Demand   Evap  Cond  Output  Power   COP  Backup  Group
        °C             kW     °C    °C      kW     kW            kW
-12 to -11     15    7.10  -16.4  33.8    5.74   1.91  3.01    1.36  backup needed
   -1 to 0     17    4.41   -7.0  37.7    7.44   2.15  3.47    0.00  pump alone
    0 to 1     17    4.18   -6.3  38.1    7.60   2.17  3.51    0.00  pump alone
    7 to 8     19    2.45   -0.5  40.8    8.77   2.33  3.77    0.00  pump alone

Group          Hours
no demand          0
pump alone        53
backup needed     15
unsolved           0
total             68

Energy                  kWh
heat demand           299.1
  met by the pump     278.7
  met by the backup    20.4
  unsolved              0.0
electricity           103.2
  used by the pump     82.8
  used by the backup   20.4

Seasonal COP, with the backup: 2.90
