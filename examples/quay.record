sitting 2027-01-09, present Ada, Ben, Cy, Di, Ed, Flo, Gus

Ada moves main "That the Assembly grant £500 to repair the quay, and that the work
  begin in May.", seconded by Ben
Ben speaks

# An amendment is itself amended...
Cy moves amend, strike "£500", insert "£700 from the harbour dues", seconded by Di
Ed moves amend, strike "harbour dues", insert "reserve fund", seconded by Flo
Gus moves amend, strike "reserve", insert "lifeboat", seconded by Ada

# ...and then interrupted.
Di moves postpone 2027-02-06, seconded by Cy
Flo moves refer "the Harbour Committee", seconded by Ed
vote on 4, 4 for, 3 against

Gus moves adjourn, seconded by Ada
vote without objection

sitting 2027-02-06, present Ada, Ben, Cy, Di, Ed, Flo
vote on 3, 3 for, 3 against, chair for
