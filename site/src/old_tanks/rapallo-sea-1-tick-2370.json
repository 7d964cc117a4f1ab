{"seed":1,"colony":{"animals":[{"genes":{"hue":188,"tentacles":18,"speed":2,"thrift":3,"calm":2},"born":0,"stage":"polyp","age":2370,"stage_age":91,"reserves":5276,"stress":0,"worry":"stirring","ripeness":0,"buds":0,"chapters":[{"stage":"larva","age":0,"reserves":4000,"stress":0,"worry":"stirring"},{"stage":"polyp","age":90,"reserves":3820,"stress":0,"worry":"stirring"},{"stage":"ephyra","age":301,"reserves":4682,"stress":0,"worry":"stirring"},{"stage":"medusa","age":421,"reserves":4882,"stress":0,"worry":"stirring"},{"stage":"shrinking","age":866,"reserves":8774,"stress":7008,"worry":"heat"},{"stage":"blob","age":956,"reserves":6974,"stress":7008,"worry":"heat"},{"stage":"polyp","age":1016,"reserves":5774,"stress":0,"worry":"heat"},{"stage":"ephyra","age":1684,"reserves":9038,"stress":0,"worry":"heat"},{"stage":"medusa","age":1804,"reserves":8198,"stress":0,"worry":"heat"},{"stage":"shrinking","age":2129,"reserves":8458,"stress":7138,"worry":"stirring"},{"stage":"blob","age":2219,"reserves":6658,"stress":7138,"worry":"stirring"},{"stage":"polyp","age":2279,"reserves":5458,"stress":0,"worry":"stirring"}]},{"genes":{"hue":188,"tentacles":18,"speed":2,"thrift":3,"calm":2},"parent":0,"born":180,"stage":"polyp","age":2190,"stage_age":32,"reserves":4834,"stress":0,"worry":"stirring","ripeness":0,"buds":0,"chapters":[{"stage":"ephyra","age":0,"reserves":2500,"stress":0,"worry":"stirring"},{"stage":"medusa","age":120,"reserves":4260,"stress":0,"worry":"stirring"},{"stage":"shrinking","age":686,"reserves":8260,"stress":7008,"worry":"heat"},{"stage":"blob","age":776,"reserves":6460,"stress":7008,"worry":"heat"},{"stage":"polyp","age":836,"reserves":5260,"stress":0,"worry":"heat"},{"stage":"ephyra","age":1563,"reserves":7606,"stress":0,"worry":"heat"},{"stage":"medusa","age":1683,"reserves":6766,"stress":0,"worry":"heat"},{"stage":"shrinking","age":2008,"reserves":7898,"stress":7000,"worry":"stirring"},{"stage":"blob","age":2098,"reserves":6098,"stress":7000,"worry":"stirring"},{"stage":"polyp","age":2158,"reserves":4898,"stress":0,"worry":"stirring"}]},{"genes":{"hue":188,"tentacles":18,"speed":2,"thrift":3,"calm":2},"parent":0,"born":240,"stage":"blob","age":2130,"stage_age":31,"reserves":4290,"stress":2458,"worry":"stirring","ripeness":0,"buds":0,"chapters":[{"stage":"ephyra","age":0,"reserves":2500,"stress":0,"worry":"stirring"},{"stage":"medusa","age":120,"reserves":3220,"stress":0,"worry":"stirring"},{"stage":"shrinking","age":626,"reserves":7420,"stress":7008,"worry":"heat"},{"stage":"blob","age":716,"reserves":5620,"stress":7008,"worry":"heat"},{"stage":"polyp","age":776,"reserves":4420,"stress":0,"worry":"heat"},{"stage":"ephyra","age":1502,"reserves":5968,"stress":0,"worry":"heat"},{"stage":"medusa","age":1622,"reserves":6168,"stress":0,"worry":"heat"},{"stage":"shrinking","age":2009,"reserves":6710,"stress":7108,"worry":"stirring"},{"stage":"blob","age":2099,"reserves":4910,"stress":7108,"worry":"stirring"}]},{"genes":{"hue":188,"tentacles":18,"speed":2,"thrift":3,"calm":2},"parent":0,"born":1500,"stage":"shrinking","age":870,"stage_age":61,"reserves":6434,"stress":7214,"worry":"stirring","ripeness":0,"buds":0,"chapters":[{"stage":"ephyra","age":0,"reserves":2500,"stress":0,"worry":"stirring"},{"stage":"medusa","age":120,"reserves":6940,"stress":0,"worry":"stirring"},{"stage":"shrinking","age":809,"reserves":7654,"stress":7214,"worry":"stirring"}]},{"genes":{"hue":188,"tentacles":18,"speed":2,"thrift":3,"calm":2},"parent":1,"born":1500,"stage":"shrinking","age":870,"stage_age":1,"reserves":5438,"stress":7234,"worry":"stirring","ripeness":0,"buds":0,"chapters":[{"stage":"ephyra","age":0,"reserves":2500,"stress":0,"worry":"stirring"},{"stage":"medusa","age":120,"reserves":2700,"stress":0,"worry":"stirring"},{"stage":"shrinking","age":869,"reserves":5458,"stress":7234,"worry":"stirring"}]},{"genes":{"hue":188,"tentacles":18,"speed":2,"thrift":3,"calm":2},"parent":2,"born":1501,"stage":"medusa","age":869,"stage_age":749,"reserves":4412,"stress":0,"worry":"stirring","ripeness":0,"buds":0,"chapters":[{"stage":"ephyra","age":0,"reserves":2500,"stress":0,"worry":"stirring"},{"stage":"medusa","age":120,"reserves":2700,"stress":0,"worry":"stirring"}]},{"genes":{"hue":188,"tentacles":18,"speed":2,"thrift":3,"calm":2},"parent":1,"born":1560,"stage":"medusa","age":810,"stage_age":690,"reserves":2840,"stress":0,"worry":"stirring","ripeness":0,"buds":0,"chapters":[{"stage":"ephyra","age":0,"reserves":2500,"stress":0,"worry":"stirring"},{"stage":"medusa","age":120,"reserves":4060,"stress":0,"worry":"stirring"}]},{"genes":{"hue":188,"tentacles":18,"speed":2,"thrift":3,"calm":2},"parent":2,"born":1561,"stage":"medusa","age":777,"stage_age":657,"reserves":0,"stress":4022,"worry":"hunger","ripeness":0,"buds":0,"chapters":[{"stage":"ephyra","age":0,"reserves":2500,"stress":0,"worry":"stirring"},{"stage":"medusa","age":120,"reserves":1660,"stress":0,"worry":"stirring"}]},{"genes":{"hue":188,"tentacles":18,"speed":2,"thrift":3,"calm":2},"parent":0,"born":1566,"stage":"medusa","age":804,"stage_age":684,"reserves":0,"stress":4020,"worry":"hunger","ripeness":0,"buds":0,"chapters":[{"stage":"ephyra","age":0,"reserves":2500,"stress":0,"worry":"stirring"},{"stage":"medusa","age":120,"reserves":2700,"stress":0,"worry":"stirring"}]}],"age":2370},"bodies":[{"position":{"x":610,"y":508},"velocity":{"x":0,"y":0},"lean":-2.920716487094708e-7,"perch":10},{"position":{"x":818,"y":508},"velocity":{"x":0,"y":0},"lean":-1.1526292739385886e-8,"perch":14},{"position":{"x":870,"y":508},"velocity":{"x":0,"y":0},"lean":-0.0003891290469455367,"perch":15},{"position":{"x":453.9897639843505,"y":480.440578658607},"velocity":{"x":0.0006869430820855538,"y":1.8631589370459785},"lean":0.005607875604780747,"perch":7},{"position":{"x":247.8904289002229,"y":160.1002638998645},"velocity":{"x":0.7444835539506223,"y":1.0712924206312497},"lean":0.008902429100936724,"perch":3},{"position":{"x":724.2209525283994,"y":334.81305702172483},"velocity":{"x":1.4131633108560826,"y":0.9154915859837263},"lean":0.38053167854013115},{"position":{"x":508.39769376669557,"y":137.93030233276994},"velocity":{"x":-2.2663073454019456,"y":0.9480663244608795},"lean":-0.6136807701390816},{"position":{"x":347.3993776708076,"y":347.67215814466033},"velocity":{"x":-2.6112611291455057,"y":-2.0107225422849555},"lean":-0.8632244499618089},{"position":{"x":375.2722648014697,"y":271.81979318299597},"velocity":{"x":1.516591758350063,"y":0.20860231181917344},"lean":0.622820479335452}],"food":{"morsels":[]},"water":{"gusts":[{"position":{"x":287.0685257169463,"y":172.58752333017466},"direction":{"x":-0.0,"y":1},"ticks_left":40},{"position":{"x":283.87146608242034,"y":188.66022748950843},"direction":{"x":-0.3826834323650898,"y":0.9238795325112867},"ticks_left":40},{"position":{"x":274.7670105267813,"y":202.28600814000964},"direction":{"x":-0.7071067811865475,"y":0.7071067811865476},"ticks_left":40},{"position":{"x":261.1412298762801,"y":211.3904636956487},"direction":{"x":-0.9238795325112867,"y":0.38268343236508984},"ticks_left":40},{"position":{"x":245.06852571694628,"y":214.58752333017466},"direction":{"x":-1,"y":6.123233995736766e-17},"ticks_left":40},{"position":{"x":228.99582155761252,"y":211.3904636956487},"direction":{"x":-0.9238795325112867,"y":-0.3826834323650897},"ticks_left":40},{"position":{"x":215.37004090711127,"y":202.28600814000967},"direction":{"x":-0.7071067811865476,"y":-0.7071067811865475},"ticks_left":40},{"position":{"x":206.26558535147223,"y":188.66022748950843},"direction":{"x":-0.3826834323650899,"y":-0.9238795325112867},"ticks_left":40},{"position":{"x":203.06852571694628,"y":172.58752333017466},"direction":{"x":-1.2246467991473532e-16,"y":-1},"ticks_left":40},{"position":{"x":206.26558535147223,"y":156.5148191708409},"direction":{"x":0.38268343236508967,"y":-0.9238795325112868},"ticks_left":40},{"position":{"x":215.37004090711127,"y":142.88903852033968},"direction":{"x":0.7071067811865475,"y":-0.7071067811865477},"ticks_left":40},{"position":{"x":228.9958215576125,"y":133.78458296470063},"direction":{"x":0.9238795325112865,"y":-0.38268343236509034},"ticks_left":40},{"position":{"x":245.06852571694628,"y":130.58752333017466},"direction":{"x":1,"y":-1.8369701987210297e-16},"ticks_left":40},{"position":{"x":261.1412298762801,"y":133.78458296470063},"direction":{"x":0.9238795325112866,"y":0.38268343236509},"ticks_left":40},{"position":{"x":274.7670105267813,"y":142.88903852033965},"direction":{"x":0.7071067811865477,"y":0.7071067811865474},"ticks_left":40},{"position":{"x":283.87146608242034,"y":156.51481917084087},"direction":{"x":0.3826834323650904,"y":0.9238795325112865},"ticks_left":40}]},"meals":5}
