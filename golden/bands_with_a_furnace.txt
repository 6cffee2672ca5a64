Balance point: -8.0 °C. Below it the pump falls short, and backup is needed.
Economic changeover: -8.0 °C.

Outdoor °C      Group
-5.1 and below  backup needed: locked out
-5.0 to 16.9    pump alone
17.0 and above  no demand

   Outdoor  Hours  Demand   Evap  Cond  Output  Power   COP  Backup  Unmet  Group
        °C             kW     °C    °C      kW     kW            kW     kW
-25 to -20      8   10.05      -     -    0.00   0.00     -    8.00   2.05  backup needed: locked out
-20 to -15     47    8.54  -22.2  31.6    4.79   1.77  2.71    8.00   0.54  backup needed: locked out
-15 to -10    218    7.37  -17.5  33.3    5.56   1.88  2.95    7.37   0.00  backup needed: locked out
   -5 to 0   1057    4.78   -8.2  37.2    7.20   2.12  3.40    0.00   0.00  pump alone
    0 to 5   1484    3.54   -4.1  39.1    8.04   2.22  3.62    0.00   0.00  pump alone

Group          Hours
no demand          0
pump alone      2541
backup needed    273
unsolved           0
total           2814

Energy                    kWh
heat demand           12388.4
  met by the pump     10300.7
  met by the backup    2046.0
  unmet                  41.7
  unsolved                0.0
electricity            2948.3
  used by the pump     2948.3
  used by the backup      0.0
fuel                   2223.9

Seasonal COP, with the backup: 2.39

Peak backup load: 10.30 kW
Hours with unmet heat: 55

Item             Cost
electricity    884.48
fuel           200.15
total         1084.64
backup alone  1207.83
