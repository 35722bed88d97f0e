The standby site could NOT cope.
Of 8 services: 3 ready, 1 late, 4 blocked.
1 standby system still points to production.

SERVICES
Tier  Service          Status   Up after  Target  Gaps
1     Sign-in          ready    10m       30m     -
1     Patient records  ready    1h 30m    2h      -
1     Lab results      blocked  -         2h      1
1     Pharmacy         blocked  -         4h      1, 2
2     Imaging          late     5h 10m    4h      -
3     Patient portal   ready    1h 30m    1d      -
3     Billing          blocked  -         -       1, 3
4     Intranet         blocked  -         -       4

GAPS, WORST FIRST
1. dr-link (standby interface-engine)
   STILL POINTS TO PRODUCTION: 10.1.4.7 (ehr-db).
   Blocks tier 1: Lab results, Pharmacy
   Blocks tier 3: Billing

2. rx-01 (production dispensing)
   No counterpart: the standby site has nothing in this role.
   Blocks tier 1: Pharmacy

3. bill-db (production billing-database)
   dr-sql-b has version 2019, and needs 2022.
   dr-sql-b has a backup that's 9d old, and needs one at most 1d old.
   Blocks tier 3: Billing

4. web-02 (production web)
   No counterpart: every standby system in this role is promised to another.
   Already promised: dr-www to web-01.
   Blocks tier 4: Intranet

PAIRS
Production  Role              Up after  Standby     Backup age
dc-01       directory         10m       dr-auth     5m
ehr-db      records-database  55m       dr-sql-a    2m
ehr-app     records-app       1h 15m    dr-vm-11    -
                                        + dr-vm-12  -
hl7-01      interface-engine  -         dr-link     -
lis-01      lab               -         dr-lab      -
rx-01       dispensing        -         -           -
pacs-01     image-archive     5h 10m    dr-images   6h
bill-db     billing-database  -         dr-sql-b    9d
web-01      web               5m        dr-www      -
web-02      web               -         -           -

UNPAIRED STANDBY SYSTEMS
Standby  Role
dr-san   storage
