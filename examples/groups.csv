group,member
epic or better,legendary
epic or better,epic
