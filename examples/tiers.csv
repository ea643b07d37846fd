reward,chance,within,of
epic or better,5.7%,10,
legendary,0.6%,90,
legendary,2/19,,epic or better
common,94.3%,,
