src_addr,bytes
198.51.100.17,1000
198.51.100.130,300
198.51.100.254,500
