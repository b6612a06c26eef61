# crew_margins

A package that works out how much delay each planned airline duty can absorb before it breaks a
working-time limit, and which limit breaks first.
