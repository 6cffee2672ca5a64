Balance point: -4.7 °C. Below it the pump falls short, and backup is needed.
Economic changeover: -4.7 °C.

Outdoor °C       Group
-20.1 and below  backup needed: off, evaporating too low
-20.0 to -6.6    unsolved: beyond the compressor map
-6.5 to -4.8     backup needed
-4.7 to 16.9     pump alone
17.0 and above   no demand

Outdoor  Hours  Demand   Evap  Cond  Output  Power   COP  Backup  Unmet  Group
     °C             kW     °C    °C      kW     kW            kW     kW
     -5    761    5.50  -19.0  27.5    5.42   1.75  3.10    5.50   0.00  backup needed
      0   1350    4.25  -15.9  28.2    5.98   1.80  3.33    0.00   0.00  pump alone

Group          Hours
no demand          0
pump alone      1350
backup needed    761
unsolved           0
total           2111

Energy                   kWh
heat demand           9923.0
  met by the pump     5737.5
  met by the backup   4185.5
  unmet                  0.0
  unsolved               0.0
electricity           1725.0
  used by the pump    1725.0
  used by the backup     0.0
fuel                  4549.5

Seasonal COP, with the backup: 1.58

Peak backup load: 5.50 kW
Hours with unmet heat: 0

Item            Cost
electricity   189.75
fuel          363.96
total         553.70
backup alone  862.87
