panel,port
PP-A,1
PP-A,2
PP-A,3
PP-A,4
PP-A,5
PP-A,6
PP-B,1
PP-B,2
PP-B,3
PP-B,4
PP-B,5
PP-B,6
