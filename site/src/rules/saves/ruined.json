{"seed":731905,"moves":[
{"buy_cask":["mulberry",10]},
{"work":[{"bottles":75,"grapes":"plain","most_must":100,"tap":{"at":2,"bottles":60}},2]},
{"buy_cask":["chestnut",80]},
{"work":[{"bottles":70,"grapes":"plain","most_must":12},1]},
{"work":[{"bottles":70,"grapes":"hillside","most_must":30,"tap":{"at":1,"bottles":20}},3]},
{"work":[{"bottles":30,"grapes":"old_vines","most_must":0},4]},
{"work":[{"bottles":50,"grapes":"plain","most_must":100},5]},
{"buy_cask":["cherry",25]},
{"buy_cask":["chestnut",40]},
{"work":[{"bottles":68,"grapes":"plain","most_must":100,"tap":{"at":0,"bottles":500}},5]},
"take_keys",
{"work":[{"bottles":68,"grapes":"hillside","most_must":100},5]},
{"work":[{"bottles":0,"grapes":"old_vines","most_must":100},5]},
{"work":[{"bottles":0,"grapes":"old_vines","most_must":100},5]}
]}
