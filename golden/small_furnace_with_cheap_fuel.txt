Balance point: -8.0 °C. Below it the pump falls short, and backup is needed.
Economic changeover: none.

Outdoor °C       Group
-20.1 and below  backup needed: off, evaporating too low
-20.0 to -8.1    backup needed
-8.0 to 16.9     pump alone
17.0 and above   no demand

Outdoor  Hours  Demand   Evap  Cond  Output  Power   COP  Backup  Unmet  Group
     °C             kW     °C    °C      kW     kW            kW     kW
    -25     12   10.50      -     -    0.00   0.00     -    5.00   5.50  backup needed: off, evaporating too low
    -10    390    6.75  -15.0  34.3    5.98   1.94  3.08    5.00   1.75  backup needed
     -8    200    6.25  -13.2  35.0    6.29   1.99  3.16    0.00   0.00  pump alone
      5   1420    3.00   -2.4  40.0    8.40   2.27  3.70    0.00   0.00  pump alone

Group          Hours
no demand          0
pump alone      1620
backup needed    402
unsolved           0
total           2022

Energy                   kWh
heat demand           8268.5
  met by the pump     5510.0
  met by the backup   2010.0
  unmet                748.5
  unsolved               0.0
electricity           1548.2
  used by the pump    1548.2
  used by the backup     0.0
fuel                  2010.0

Seasonal COP, with the backup: 2.11

Peak backup load: 10.50 kW
Hours with unmet heat: 402

Item            Cost
electricity   619.27
fuel           80.40
total         699.67
backup alone  300.80
