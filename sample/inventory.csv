order,label,a_panel,a_port,b_panel,b_port
WO-101,XC-1,PP-A,1,PP-B,1
WO-102,XC-2,PP-A,2,PP-B,2
WO-103,XC-3,PP-A,3,PP-B,3
WO-104,XC-4,PP-A,4,PP-B,4
