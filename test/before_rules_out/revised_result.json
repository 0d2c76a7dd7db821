{"tree":{"newick":"(Indohyus,(Pakicetus,(Rodhocetus,Dorudon)));","changes":2},
 "trees_found":3,"shortest_trees":1,
 "consensus":"(Indohyus,(Pakicetus,(Rodhocetus,Dorudon)));","some_trees_dropped":false,
 "disputes":2,"important_disputes":0,"disputes_to_examine":0,"bones":[],"joint_disputes":[],
 "revision":1,"agreed_disputes":1,"groups_gained":[["Rodhocetus","Dorudon"]],"groups_lost":[]}
