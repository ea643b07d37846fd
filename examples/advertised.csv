reward,chance,within
legendary,0.6%,90
epic,5.1%,10
common,94.3%,
