# Three BGP routers in a triangle, with one fast link.
router a bgp
router b bgp
router c bgp

cable a b fast
cable b c
cable c a
