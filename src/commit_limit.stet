// How many plans one account may commit.
