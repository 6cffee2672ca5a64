Balance point: -13.3 °C or colder. Just below that the compressor is off, and a colder range is unsolved.
Economic changeover: -13.3 °C or colder.

Outdoor °C       Group
-10.1 and below  backup needed: locked out
-10.0 to 16.9    pump alone
17.0 and above   no demand

Outdoor  Hours  Demand  Evap  Cond  Output  Power   COP  Backup  Unmet  Group
     °C             kW    °C    °C      kW     kW            kW     kW
    -18     40    3.50     ?     ?       ?      ?     ?    3.50   0.00  backup needed: locked out
      0   1000    1.70  -6.5  38.0    7.55   2.16  3.50    0.00   0.00  pump alone

Group          Hours
no demand          0
pump alone      1000
backup needed     40
unsolved           0
total           1040

Energy                   kWh
heat demand           1840.0
  met by the pump     1700.0
  met by the backup    140.0
  unmet                  0.0
  unsolved               0.0
electricity            486.3
  used by the pump     486.3
  used by the backup     0.0
fuel                   152.2

Seasonal COP, with the backup: 2.88

Peak backup load: 3.50 kW
Hours with unmet heat: 0

Item            Cost
electricity    53.49
fuel           12.17
total          65.66
backup alone  160.00
