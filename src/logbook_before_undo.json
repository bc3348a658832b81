{"records":{"Number, Please":{"stars":3,"score":0},"Make Way":{"stars":3,"score":0},"Hold the Line":{"stars":3,"score":0}},"unfinished":{"title":"Early Turn","desk":{"shift":{"board":{"shape":{"switches":3,"middles":3},"calls":[{"to":4,"place":"on_hold"},null,{"to":7,"place":{"through":1}},{"to":1,"place":{"through":2}},{"to":2,"place":{"through":0}},{"to":5,"place":"waiting"},{"to":6,"place":{"through":0}},{"to":3,"place":{"through":1}},null,null,null,null]},"tickets":[{"is_urgent":false,"worth":0,"countdown":170,"talk_left":418},{"is_urgent":false,"worth":0,"countdown":0,"talk_left":0},{"is_urgent":false,"worth":0,"countdown":0,"talk_left":168},{"is_urgent":false,"worth":0,"countdown":0,"talk_left":391},{"is_urgent":false,"worth":0,"countdown":0,"talk_left":159},{"is_urgent":false,"worth":15,"countdown":240,"talk_left":458},{"is_urgent":false,"worth":0,"countdown":0,"talk_left":454},{"is_urgent":false,"worth":0,"countdown":0,"talk_left":313},{"is_urgent":false,"worth":0,"countdown":0,"talk_left":0},{"is_urgent":false,"worth":0,"countdown":0,"talk_left":0},{"is_urgent":false,"worth":0,"countdown":0,"talk_left":0},{"is_urgent":false,"worth":0,"countdown":0,"talk_left":0}],"ticks_worked":30,"tally":{"score":-15,"moves":1,"hints":1,"connected":0,"gave_up":0,"dropped":0,"urgent_lost":0,"streak":0},"hint":{"line":0,"moves":[{"line":0,"target":{"middle":0}}]}},"traffic":{"rng":[8535391395954466602,15175752954998051727,774287475000857359,9611099994734401359],"ticks_to_next_lamp":46},"selected":0,"is_going_down_list":false}}}