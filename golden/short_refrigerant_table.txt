Balance point: -4.2 °C or colder. Just below that is unsolved.

Outdoor °C       Group
-20.1 and below  backup needed: off, evaporating too low
-20.0 to -4.3    unsolved: beyond the refrigerant table
-4.2 to 16.9     pump alone
17.0 and above   no demand

Outdoor  Hours  Demand  Evap  Cond  Output  Power   COP  Backup  Group
     °C             kW    °C    °C      kW     kW            kW
    -25     12   10.50     -     -    0.00   0.00     -   10.50  backup needed: off, evaporating too low
    -10    390    6.75     ?     ?       ?      ?     ?       ?  unsolved: beyond the refrigerant table
      0   1350    4.25  -6.5  38.0    7.55   2.16  3.50    0.00  pump alone
     10   1380    1.75   1.7  42.0    9.29   2.37  3.91    0.00  pump alone

Group          Hours
no demand          0
pump alone      2730
backup needed     12
unsolved         390
total           3132

Energy                    kWh
heat demand           10911.0
  met by the pump      8152.5
  met by the backup     126.0
  unsolved             2632.5
electricity            2384.2
  used by the pump     2258.2
  used by the backup    126.0

Seasonal COP, with the backup: 3.47

The electricity and the COP leave out the unsolved hours.
