Balance point: 5.1 °C or colder. Just below that is unsolved.

Outdoor °C       Group
-20.1 and below  backup needed: off, evaporating too low
-20.0 to 5.0     unsolved: beyond the compressor map
5.1 to 16.9      pump alone
17.0 and above   no demand

  Outdoor  Hours  Demand  Evap  Cond  Output  Power   COP  Backup  Group
       °C             kW    °C    °C      kW     kW            kW
-10 to -5    462    6.03     ?     ?       ?      ?     ?       ?  unsolved: beyond the compressor map
 10 to 15    972    1.26   3.3  42.9    9.67   2.41  4.01    0.00  pump alone

Group          Hours
no demand          0
pump alone       972
backup needed      0
unsolved         462
total           1434

Energy                   kWh
heat demand           4013.7
  met by the pump     1227.0
  met by the backup      0.0
  unsolved            2786.7
electricity            306.9
  used by the pump     306.9
  used by the backup     0.0

Seasonal COP, with the backup: 4.00

The electricity and the COP leave out the unsolved hours.
