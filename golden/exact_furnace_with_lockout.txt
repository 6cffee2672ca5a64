Balance point: -8.0 °C. Below it the pump falls short, and backup is needed.
Economic changeover: -8.0 °C.

Outdoor °C      Group
-0.1 and below  backup needed: locked out
0.0 to 16.9     pump alone
17.0 and above  no demand

Outdoor  Hours  Demand   Evap  Cond  Output  Power   COP  Backup  Unmet  Group
     °C             kW     °C    °C      kW     kW            kW     kW
    -30      0   11.75      -     -    0.00   0.00     -    8.05   3.70  backup needed: locked out
  -15.2     40    8.05  -20.2  32.3    5.09   1.82  2.80    8.05   0.00  backup needed: locked out
     -5    760    5.50  -10.6  36.1    6.73   2.06  3.26    5.50   0.00  backup needed: locked out
  -0.04    100    4.26   -6.5  38.0    7.55   2.16  3.49    4.26   0.00  backup needed: locked out
      0   1350    4.25   -6.5  38.0    7.55   2.16  3.50    0.00   0.00  pump alone
     10   1380    1.75    1.7  42.0    9.29   2.37  3.91    0.00   0.00  pump alone
     17    500    0.00    7.3  45.1   10.63   2.51  4.23    0.00   0.00  no demand

Group          Hours
no demand        500
pump alone      2730
backup needed    900
unsolved           0
total           4130

Energy                    kWh
heat demand           13080.5
  met by the pump      8152.5
  met by the backup    4928.0
  unmet                   0.0
  unsolved                0.0
electricity            2258.2
  used by the pump     2258.2
  used by the backup      0.0
fuel                   5187.4

Seasonal COP, with the backup: 1.76

Peak backup load: 8.05 kW
Hours with unmet heat: 0

Item             Cost
electricity    338.73
fuel           570.61
total          909.34
backup alone  1514.58
