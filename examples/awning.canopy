# A 4 m square of cloth, between a wall on the north and two poles on the south.
wall nw 0 4 3
wall ne 4 4 3
pole sw 0 0 3 2.5    # x, y, and then the heights that this pole can have
pole se 4 0 3 2.5
knots middle

cord 1 nw ne se sw nw
cord 1 nw middle se
cord 1 ne middle sw

seating guests 1 1 3 3
