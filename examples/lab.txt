# router NAME MODEL [FEATURE...]
router ash   mx204   bgp
router birch mx204   bgp
router cedar mx204   bgp mpls
router elm   mx204   bgp
router oak   ptx1000 bgp mpls macsec

# cable ROUTER:PORT ROUTER:PORT [FEATURE...]
cable oak:et0   ash:et0   fast
cable oak:xe0   birch:xe0
cable ash:xe1   birch:xe1
cable birch:xe2 cedar:xe2
cable birch:xe3 elm:xe3
cable cedar:et1 elm:et1   fast
