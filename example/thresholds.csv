status,votes,control
wholly owned,at least 100%,yes
subsidiary,more than 50%,yes
associate,at least 20%,no
