{"tree":{"newick":"('Indo hyus',((Pakicetus,Dorudon),Rodhocetus));","changes":2},"trees_found":3,"shortest_trees":3,"consensus":"('Indo hyus',(Pakicetus,Dorudon,Rodhocetus));","some_trees_dropped":false,"disputes":2,"important_disputes":0,"disputes_to_examine":1,"bones":[{"specimen":"Dorudon","code":"MLJKXL","bone":"m1","features":["fusion"]}],"revision":1,"agreed_disputes":1,"groups_gained":[],"groups_lost":[]}
