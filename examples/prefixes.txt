198.51.100.0/24    # announced
198.51.100.0/26    # Acme
198.51.100.16/28   # Acme's lab
198.51.100.64/26   # Birch
198.51.100.128/26  # Cedar
2001:db8::/32      # announced
2001:db8:a::/48    # Acme
