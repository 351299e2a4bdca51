198.51.100.0/24           # announced
198.51.100.0/26    acme
198.51.100.16/28          # acme's lab
198.51.100.64/26   birch
198.51.100.128/26  cedar
2001:db8::/32             # announced
2001:db8:a::/48    acme
