src_addr,bytes
198.51.100.1,2500
198.51.100.70,1200
203.0.113.9,600
