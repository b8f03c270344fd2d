open 2027-01-04
rooms single 101
rooms double 201
rooms suite 301
upgrades single double suite
book Ames single 2027-01-05 2
book Berg double 2027-01-06 2
book Costa suite 2027-01-04 2
repair 101 2027-01-05 1
