import ./staircases { Classic }

expect conductor_time(Classic.trifle.staircase()) == 2731
expect conductor_time(Classic.sundae.staircase()) == 3724
expect conducted_ride(Classic.trifle.staircase(), 300, 0).open_ticks == 3591
