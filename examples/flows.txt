198.51.100.1    2500000
198.51.100.17   1000000
198.51.100.70   1200000
198.51.100.1    500000
198.51.100.130  300000
198.51.100.254  500000
2001:db8:a::1   3000000
2001:db8:ff::1  400000
203.0.113.9     600000
