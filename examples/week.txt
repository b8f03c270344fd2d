# A week of student shifts at the training hotel.
open 2027-01-04
rooms single 101 102 103
rooms double 201 202 203 204
rooms suite 301

# Monday: the week's advance bookings are keyed in.
book Ames double 2027-01-04 2
book Brandt double 2027-01-04 3
book Costa double 2027-01-04 1
book Dubois double 2027-01-06 3
book Eze double 2027-01-07 2
book Fischer single 2027-01-04 2
book Garcia single 2027-01-04 4
book Haddad single 2027-01-06 2
book Ito suite 2027-01-04 3
checkin Ames
checkin Brandt
checkin Costa
checkin Fischer
checkin Garcia
checkin Ito
close

# Tuesday: Ames wants to stay on, but Dubois is due in that room.
departures
housekeeping
extend Ames 2
book Jensen double 2027-01-05 1
checkin Jensen
book Khan single 2027-01-09 2
book Larsen double 2027-01-09 2
book Moreau suite 2027-01-08 2
close

# Wednesday: Haddad comes before 101 has been cleaned, and only the new desk offers 103.
departures
checkin Haddad
housekeeping
checkin Haddad  # a second try, which only the old desk needs
checkin Dubois
book Novak single 2027-01-07 3
book Okafor double 2027-01-08 3
book Park double 2027-01-10 3
close

# Thursday: the plumber can only come to 101 at the weekend.
departures
housekeeping
repair 101 2027-01-09 2  # with Haddad in 103, Novak has no other room, so both desks refuse
checkin Eze
checkin Novak
book Quinn single 2027-01-08 1
extend Ito 1  # too late, as Ito has left
close

# Friday: Quinn never turns up.
departures
housekeeping
checkin Okafor
checkin Moreau
book Rossi double 2027-01-09 1
book Silva double 2027-01-11 2
book Tanaka suite 2027-01-10 2
extend Moreau 1  # there's only one suite, so no reshuffle can help
close

# Saturday
departures
housekeeping
checkin Khan
checkin Larsen
checkin Rossi
extend Rossi 2
book Usman single 2027-01-11 3
book Varga single 2027-01-12 1
close

# Sunday
departures
housekeeping
cancel Varga
checkin Park
checkin Tanaka
book Weiss single 2027-01-10 2
checkin Weiss
close
