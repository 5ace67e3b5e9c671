[
{"play_week":{"floor":{"toys":["climbing_ramp","trampoline",null]},"bags":{"left":0,"right":0},"ration":"hearty","rest_days":[false,false,false,false,false,false,true]}},
{"play_week":{"floor":{"toys":["seesaw","skid_ramp","boulder"]},"bags":{"left":1,"right":0},"ration":"light","rest_days":[false,false,false,false,false,false,false]}},
"examine",
"fly",
{"play_week":{"floor":{"toys":[null,"tug_rope",null]},"bags":{"left":0,"right":2},"ration":"rich","rest_days":[true,false,false,false,false,false,false]}},
{"play_week":{"floor":{"toys":[null,null,null]},"bags":{"left":0,"right":0},"ration":"light","rest_days":[false,false,false,false,false,false,false]}},
{"play_week":{"floor":{"toys":[null,null,null]},"bags":{"left":0,"right":0},"ration":"light","rest_days":[false,false,false,false,false,false,false]}},
{"play_week":{"floor":{"toys":[null,null,null]},"bags":{"left":0,"right":0},"ration":"light","rest_days":[false,false,false,false,false,false,false]}},
{"play_week":{"floor":{"toys":[null,null,null]},"bags":{"left":0,"right":0},"ration":"light","rest_days":[false,false,false,false,false,false,false]}},
{"play_week":{"floor":{"toys":[null,null,null]},"bags":{"left":0,"right":0},"ration":"light","rest_days":[false,false,false,false,false,false,false]}},
{"play_week":{"floor":{"toys":[null,null,null]},"bags":{"left":0,"right":0},"ration":"light","rest_days":[false,false,false,false,false,false,false]}},
{"play_week":{"floor":{"toys":[null,null,null]},"bags":{"left":0,"right":0},"ration":"light","rest_days":[false,false,false,false,false,false,false]}},
{"play_week":{"floor":{"toys":[null,null,null]},"bags":{"left":0,"right":0},"ration":"light","rest_days":[false,false,false,false,false,false,false]}},
{"play_week":{"floor":{"toys":[null,null,null]},"bags":{"left":0,"right":0},"ration":"light","rest_days":[false,false,false,false,false,false,false]}},
{"play_week":{"floor":{"toys":[null,null,null]},"bags":{"left":2,"right":2},"ration":"rich","rest_days":[true,true,true,true,true,true,true]}},
{"play_week":{"floor":{"toys":["climbing_ramp",null,"tug_rope"]},"bags":{"left":0,"right":0},"ration":"light","rest_days":[false,true,false,true,false,false,false]}},
{"play_week":{"floor":{"toys":[null,null,"boulder"]},"bags":{"left":0,"right":0},"ration":"light","rest_days":[false,false,true,false,false,false,false]}},
{"play_week":{"floor":{"toys":["seesaw",null,null]},"bags":{"left":0,"right":1},"ration":"light","rest_days":[false,false,false,false,false,false,false]}},
{"play_week":{"floor":{"toys":["skid_ramp",null,null]},"bags":{"left":0,"right":0},"ration":"light","rest_days":[true,true,true,true,false,false,false]}},
{"play_week":{"floor":{"toys":["seesaw","climbing_ramp",null]},"bags":{"left":0,"right":0},"ration":"hearty","rest_days":[false,false,false,false,false,false,false]}},
{"play_week":{"floor":{"toys":["skid_ramp","boulder","tug_rope"]},"bags":{"left":2,"right":1},"ration":"hearty","rest_days":[false,false,false,false,false,false,false]}},
{"play_week":{"floor":{"toys":["seesaw","tug_rope","climbing_ramp"]},"bags":{"left":1,"right":2},"ration":"hearty","rest_days":[false,false,false,false,true,false,false]}},
{"play_week":{"floor":{"toys":[null,"trampoline",null]},"bags":{"left":0,"right":0},"ration":"light","rest_days":[false,true,false,true,false,true,false]}},
{"play_week":{"floor":{"toys":[null,"trampoline",null]},"bags":{"left":0,"right":0},"ration":"light","rest_days":[false,true,false,true,false,true,false]}},
{"play_week":{"floor":{"toys":["boulder","climbing_ramp","trampoline"]},"bags":{"left":3,"right":0},"ration":"light","rest_days":[false,false,false,true,true,false,false]}},
{"play_week":{"floor":{"toys":["tug_rope","seesaw","skid_ramp"]},"bags":{"left":1,"right":1},"ration":"hearty","rest_days":[false,false,false,false,false,false,false]}},
{"play_week":{"floor":{"toys":["trampoline",null,"tug_rope"]},"bags":{"left":0,"right":3},"ration":"hearty","rest_days":[false,true,false,false,false,true,false]}},
{"play_week":{"floor":{"toys":["climbing_ramp","trampoline","skid_ramp"]},"bags":{"left":3,"right":2},"ration":"rich","rest_days":[false,false,true,false,false,false,true]}},
{"play_week":{"floor":{"toys":["boulder","seesaw","tug_rope"]},"bags":{"left":3,"right":2},"ration":"rich","rest_days":[false,true,false,false,true,false,false]}},
{"play_week":{"floor":{"toys":["skid_ramp","climbing_ramp","trampoline"]},"bags":{"left":3,"right":2},"ration":"rich","rest_days":[true,false,false,true,false,true,false]}},
{"play_week":{"floor":{"toys":["tug_rope","boulder","skid_ramp"]},"bags":{"left":3,"right":2},"ration":"rich","rest_days":[false,false,true,false,false,false,true]}},
"examine",
"fly",
{"play_week":{"floor":{"toys":["trampoline","tug_rope","climbing_ramp"]},"bags":{"left":3,"right":3},"ration":"rich","rest_days":[false,true,false,false,true,false,false]}},
{"play_week":{"floor":{"toys":["boulder","skid_ramp","climbing_ramp"]},"bags":{"left":3,"right":3},"ration":"rich","rest_days":[true,false,false,true,false,true,false]}},
{"play_week":{"floor":{"toys":["climbing_ramp","trampoline","skid_ramp"]},"bags":{"left":3,"right":3},"ration":"rich","rest_days":[false,false,true,false,false,false,true]}},
"fly",
"examine",
"fly",
{"play_week":{"floor":{"toys":[null,null,null]},"bags":{"left":0,"right":0},"ration":"light","rest_days":[false,false,false,false,false,false,false]}}
]
