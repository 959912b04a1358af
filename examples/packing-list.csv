shipment,site,kit,group,lot,expiry
S-101,LEEDS,1002,active,AX-2291,2028-09-30
S-101,LEEDS,1003,active,AX-2291,2028-09-30
S-101,LEEDS,1004,active,AX-2291,2028-09-30
S-101,LEEDS,1007,active,AX-2291,2028-09-30
S-101,LEEDS,1010,active,AX-2291,2028-09-30
S-101,LEEDS,1011,active,AX-2291,2028-09-30
S-101,LEEDS,1012,active,AX-2291,2028-09-30
S-102,OSLO,1015,active,AX-2291,2028-09-30
S-102,OSLO,1016,active,AX-2291,2028-09-30
S-102,OSLO,1019,active,AX-2291,2028-09-30
S-102,OSLO,1022,active,AX-2291,2028-09-30
S-102,OSLO,1023,active,AX-2291,2028-09-30
S-101,LEEDS,1001,placebo,PB-0417,2028-03-31
S-101,LEEDS,1005,placebo,PB-0417,2028-03-31
S-101,LEEDS,1006,placebo,PB-0417,2028-03-31
S-101,LEEDS,1008,placebo,PB-0417,2028-03-31
S-101,LEEDS,1009,placebo,PB-0417,2028-03-31
S-102,OSLO,1013,placebo,PB-0417,2028-03-31
S-102,OSLO,1014,placebo,PB-0417,2028-03-31
S-102,OSLO,1017,placebo,PB-0417,2028-03-31
S-102,OSLO,1018,placebo,PB-0417,2028-03-31
S-102,OSLO,1020,placebo,PB-0417,2028-03-31
S-102,OSLO,1021,placebo,PB-0417,2028-03-31
S-102,OSLO,1024,placebo,PB-0417,2028-03-31
