Balance point: 5.1 °C or colder. Just below that is unsolved.
Economic changeover: 5.1 °C or colder.

Outdoor °C       Group
-10.1 and below  backup needed: locked out
-10.0 to 5.0     unsolved: beyond the compressor map
5.1 to 16.9      pump alone
17.0 and above   no demand

Outdoor  Hours  Demand  Evap  Cond  Output  Power   COP  Backup  Unmet  Group
     °C             kW    °C    °C      kW     kW            kW     kW
    -25     12   10.50     -     -    0.00   0.00     -    7.00   3.50  backup needed: locked out
    -15    160    8.00     ?     ?       ?      ?     ?    7.00   1.00  backup needed: locked out
    -10    390    6.75     ?     ?       ?      ?     ?       ?      ?  unsolved: beyond the compressor map
      0   1350    4.25     ?     ?       ?      ?     ?       ?      ?  unsolved: beyond the compressor map
     10   1380    1.75   1.7  42.0    9.29   2.37  3.91    0.00   0.00  pump alone
     20   1900    0.00   9.7  46.5   11.20   2.59  4.33    0.00   0.00  no demand

Group          Hours
no demand       1900
pump alone      1380
backup needed    172
unsolved        1740
total           5192

Energy                    kWh
heat demand           12191.0
  met by the pump      2415.0
  met by the backup    1204.0
  unmet                 202.0
  unsolved             8370.0
electricity             617.1
  used by the pump      617.1
  used by the backup      0.0
fuel                   1505.0

Seasonal COP, with the backup: 1.71

The electricity, the fuel and the COP leave out the unsolved hours.

Peak backup load: 10.50 kW or more
Hours with unmet heat: 172 or more

Item            Cost
electricity   123.42
fuel          135.45
total         258.87
backup alone  407.14

The costs leave out the unsolved hours.
