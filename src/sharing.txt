SHARING    The board shows each rider's initial. Look away from other people's
           hints. On your turn, type peek to see your own again.
