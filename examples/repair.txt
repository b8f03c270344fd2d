open 2027-01-04
rooms double 201 202
book Ames double 2027-01-04 2
book Berg double 2027-01-06 2
checkin Ames
repair 201 2027-01-06 2  # Berg is due in 201, but hasn't arrived.
