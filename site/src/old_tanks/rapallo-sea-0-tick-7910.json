{"seed":0,"colony":{"animals":[{"genes":{"hue":188,"tentacles":18,"speed":2,"thrift":3,"calm":2},"born":0,"stage":"polyp","age":4564,"stage_age":668,"reserves":0,"stress":0,"worry":"hunger","ripeness":0,"buds":1,"chapters":[{"stage":"larva","age":0,"reserves":4000,"stress":0,"worry":"stirring"},{"stage":"polyp","age":90,"reserves":3820,"stress":0,"worry":"stirring"},{"stage":"ephyra","age":301,"reserves":4682,"stress":0,"worry":"stirring"},{"stage":"medusa","age":421,"reserves":4882,"stress":0,"worry":"stirring"},{"stage":"shrinking","age":866,"reserves":8774,"stress":7008,"worry":"heat"},{"stage":"blob","age":956,"reserves":6974,"stress":7008,"worry":"heat"},{"stage":"polyp","age":1016,"reserves":5774,"stress":0,"worry":"heat"},{"stage":"ephyra","age":1684,"reserves":9038,"stress":0,"worry":"heat"},{"stage":"medusa","age":1804,"reserves":8198,"stress":0,"worry":"heat"},{"stage":"shrinking","age":2129,"reserves":9492,"stress":7145,"worry":"stirring"},{"stage":"blob","age":2219,"reserves":7692,"stress":7145,"worry":"stirring"},{"stage":"polyp","age":2279,"reserves":6492,"stress":0,"worry":"stirring"},{"stage":"ephyra","age":3127,"reserves":6196,"stress":0,"worry":"stirring"},{"stage":"medusa","age":3247,"reserves":6916,"stress":0,"worry":"stirring"},{"stage":"shrinking","age":3746,"reserves":4002,"stress":7008,"worry":"heat"},{"stage":"blob","age":3836,"reserves":2202,"stress":7008,"worry":"heat"},{"stage":"polyp","age":3896,"reserves":1002,"stress":0,"worry":"hunger"}]},{"genes":{"hue":188,"tentacles":18,"speed":2,"thrift":3,"calm":2},"parent":0,"born":180,"stage":"polyp","age":5041,"stage_age":1325,"reserves":0,"stress":0,"worry":"hunger","ripeness":0,"buds":1,"chapters":[{"stage":"ephyra","age":0,"reserves":2500,"stress":0,"worry":"stirring"},{"stage":"medusa","age":120,"reserves":4260,"stress":0,"worry":"stirring"},{"stage":"shrinking","age":686,"reserves":8260,"stress":7008,"worry":"heat"},{"stage":"blob","age":776,"reserves":6460,"stress":7008,"worry":"heat"},{"stage":"polyp","age":836,"reserves":5260,"stress":0,"worry":"heat"},{"stage":"ephyra","age":1509,"reserves":5314,"stress":0,"worry":"heat"},{"stage":"medusa","age":1629,"reserves":4474,"stress":0,"worry":"heat"},{"stage":"shrinking","age":2009,"reserves":5260,"stress":7232,"worry":"stirring"},{"stage":"blob","age":2099,"reserves":3460,"stress":7232,"worry":"stirring"},{"stage":"polyp","age":2159,"reserves":2260,"stress":0,"worry":"stirring"},{"stage":"ephyra","age":3009,"reserves":8360,"stress":0,"worry":"hunger"},{"stage":"medusa","age":3129,"reserves":9080,"stress":0,"worry":"hunger"},{"stage":"shrinking","age":3566,"reserves":5870,"stress":7008,"worry":"heat"},{"stage":"blob","age":3656,"reserves":4070,"stress":7008,"worry":"heat"},{"stage":"polyp","age":3716,"reserves":2870,"stress":0,"worry":"heat"}]},{"genes":{"hue":188,"tentacles":18,"speed":2,"thrift":3,"calm":2},"parent":0,"born":240,"stage":"shrinking","age":7670,"stage_age":21,"reserves":8935,"stress":7130,"worry":"stirring","ripeness":0,"buds":0,"chapters":[{"stage":"ephyra","age":0,"reserves":2500,"stress":0,"worry":"stirring"},{"stage":"medusa","age":120,"reserves":3740,"stress":0,"worry":"stirring"},{"stage":"shrinking","age":626,"reserves":7420,"stress":7008,"worry":"heat"},{"stage":"blob","age":716,"reserves":5620,"stress":7008,"worry":"heat"},{"stage":"polyp","age":776,"reserves":4420,"stress":0,"worry":"heat"},{"stage":"ephyra","age":1382,"reserves":4608,"stress":0,"worry":"heat"},{"stage":"medusa","age":1502,"reserves":3768,"stress":0,"worry":"heat"},{"stage":"shrinking","age":2008,"reserves":9128,"stress":7000,"worry":"stirring"},{"stage":"blob","age":2098,"reserves":7328,"stress":7000,"worry":"stirring"},{"stage":"polyp","age":2158,"reserves":6128,"stress":0,"worry":"stirring"},{"stage":"ephyra","age":3002,"reserves":7440,"stress":0,"worry":"stirring"},{"stage":"medusa","age":3122,"reserves":8160,"stress":0,"worry":"stirring"},{"stage":"shrinking","age":3506,"reserves":6626,"stress":7008,"worry":"heat"},{"stage":"blob","age":3596,"reserves":4826,"stress":7008,"worry":"heat"},{"stage":"polyp","age":3656,"reserves":3626,"stress":0,"worry":"heat"},{"stage":"ephyra","age":5651,"reserves":4916,"stress":0,"worry":"cold"},{"stage":"medusa","age":5771,"reserves":6676,"stress":0,"worry":"cold"},{"stage":"shrinking","age":6435,"reserves":6768,"stress":7020,"worry":"storm"},{"stage":"blob","age":6525,"reserves":4968,"stress":7020,"worry":"storm"},{"stage":"polyp","age":6585,"reserves":3768,"stress":0,"worry":"storm"},{"stage":"ephyra","age":7205,"reserves":6803,"stress":0,"worry":"storm"},{"stage":"medusa","age":7325,"reserves":7003,"stress":0,"worry":"storm"},{"stage":"shrinking","age":7649,"reserves":9355,"stress":7130,"worry":"stirring"}]},{"genes":{"hue":188,"tentacles":18,"speed":2,"thrift":3,"calm":2},"parent":0,"born":1500,"stage":"polyp","age":3263,"stage_age":829,"reserves":0,"stress":0,"worry":"hunger","ripeness":0,"buds":0,"chapters":[{"stage":"ephyra","age":0,"reserves":2500,"stress":0,"worry":"stirring"},{"stage":"medusa","age":120,"reserves":5900,"stress":0,"worry":"stirring"},{"stage":"shrinking","age":812,"reserves":8124,"stress":7044,"worry":"stirring"},{"stage":"blob","age":902,"reserves":6324,"stress":7044,"worry":"stirring"},{"stage":"polyp","age":962,"reserves":5124,"stress":0,"worry":"stirring"},{"stage":"ephyra","age":1804,"reserves":6440,"stress":0,"worry":"stirring"},{"stage":"medusa","age":1924,"reserves":6120,"stress":0,"worry":"stirring"},{"stage":"shrinking","age":2284,"reserves":4496,"stress":8832,"worry":"heat"},{"stage":"blob","age":2374,"reserves":2696,"stress":8832,"worry":"heat"},{"stage":"polyp","age":2434,"reserves":1496,"stress":0,"worry":"heat"}]},{"genes":{"hue":188,"tentacles":18,"speed":2,"thrift":3,"calm":2},"parent":1,"born":1500,"stage":"polyp","age":6211,"stage_age":886,"reserves":0,"stress":0,"worry":"hunger","ripeness":0,"buds":0,"chapters":[{"stage":"ephyra","age":0,"reserves":2500,"stress":0,"worry":"stirring"},{"stage":"medusa","age":120,"reserves":2180,"stress":0,"worry":"stirring"},{"stage":"shrinking","age":981,"reserves":5402,"stress":7197,"worry":"stirring"},{"stage":"blob","age":1071,"reserves":3602,"stress":7197,"worry":"stirring"},{"stage":"polyp","age":1131,"reserves":2402,"stress":0,"worry":"stirring"},{"stage":"ephyra","age":2881,"reserves":9102,"stress":0,"worry":"heat"},{"stage":"medusa","age":3001,"reserves":9822,"stress":0,"worry":"heat"},{"stage":"shrinking","age":3790,"reserves":6382,"stress":7000,"worry":"cold"},{"stage":"blob","age":3880,"reserves":4582,"stress":7000,"worry":"cold"},{"stage":"polyp","age":3940,"reserves":3382,"stress":0,"worry":"cold"},{"stage":"ephyra","age":4683,"reserves":7296,"stress":0,"worry":"cold"},{"stage":"medusa","age":4803,"reserves":6456,"stress":0,"worry":"cold"},{"stage":"shrinking","age":5175,"reserves":7292,"stress":7020,"worry":"storm"},{"stage":"blob","age":5265,"reserves":5492,"stress":7020,"worry":"storm"},{"stage":"polyp","age":5325,"reserves":4292,"stress":0,"worry":"storm"}]},{"genes":{"hue":188,"tentacles":18,"speed":2,"thrift":3,"calm":2},"parent":2,"born":1501,"stage":"medusa","age":2302,"stage_age":381,"reserves":0,"stress":10000,"worry":"hunger","ripeness":0,"buds":0,"chapters":[{"stage":"ephyra","age":0,"reserves":2500,"stress":0,"worry":"stirring"},{"stage":"medusa","age":120,"reserves":1660,"stress":0,"worry":"stirring"},{"stage":"shrinking","age":1030,"reserves":4194,"stress":7911,"worry":"hunger"},{"stage":"blob","age":1120,"reserves":2394,"stress":7911,"worry":"hunger"},{"stage":"polyp","age":1180,"reserves":1194,"stress":0,"worry":"hunger"},{"stage":"ephyra","age":1801,"reserves":5552,"stress":0,"worry":"hunger"},{"stage":"medusa","age":1921,"reserves":4712,"stress":0,"worry":"hunger"}]},{"genes":{"hue":188,"tentacles":18,"speed":2,"thrift":3,"calm":2},"parent":2,"born":1561,"stage":"medusa","age":806,"stage_age":686,"reserves":0,"stress":4020,"worry":"hunger","ripeness":0,"buds":0,"chapters":[{"stage":"ephyra","age":0,"reserves":2500,"stress":0,"worry":"stirring"},{"stage":"medusa","age":120,"reserves":2180,"stress":0,"worry":"stirring"}]},{"genes":{"hue":188,"tentacles":18,"speed":2,"thrift":3,"calm":2},"parent":0,"born":1566,"stage":"medusa","age":920,"stage_age":800,"reserves":0,"stress":5866,"worry":"hunger","ripeness":0,"buds":0,"chapters":[{"stage":"ephyra","age":0,"reserves":2500,"stress":0,"worry":"stirring"},{"stage":"medusa","age":120,"reserves":2180,"stress":0,"worry":"stirring"}]},{"genes":{"hue":188,"tentacles":18,"speed":2,"thrift":3,"calm":2},"parent":1,"born":1628,"stage":"medusa","age":861,"stage_age":741,"reserves":0,"stress":5300,"worry":"hunger","ripeness":0,"buds":0,"chapters":[{"stage":"ephyra","age":0,"reserves":2500,"stress":0,"worry":"stirring"},{"stage":"medusa","age":120,"reserves":1660,"stress":0,"worry":"stirring"}]},{"genes":{"hue":188,"tentacles":18,"speed":2,"thrift":3,"calm":2},"parent":0,"born":2940,"stage":"medusa","age":4970,"stage_age":469,"reserves":8368,"stress":0,"worry":"storm","ripeness":0,"buds":0,"chapters":[{"stage":"ephyra","age":0,"reserves":2500,"stress":0,"worry":"stirring"},{"stage":"medusa","age":120,"reserves":4580,"stress":0,"worry":"stirring"},{"stage":"shrinking","age":806,"reserves":7323,"stress":7008,"worry":"heat"},{"stage":"blob","age":896,"reserves":5523,"stress":7008,"worry":"heat"},{"stage":"polyp","age":956,"reserves":4323,"stress":0,"worry":"heat"},{"stage":"ephyra","age":2026,"reserves":4263,"stress":0,"worry":"hunger"},{"stage":"medusa","age":2146,"reserves":5593,"stress":1288,"worry":"cold"},{"stage":"shrinking","age":2350,"reserves":7725,"stress":7000,"worry":"cold"},{"stage":"blob","age":2440,"reserves":5925,"stress":7000,"worry":"cold"},{"stage":"polyp","age":2500,"reserves":4725,"stress":0,"worry":"cold"},{"stage":"ephyra","age":3061,"reserves":5803,"stress":0,"worry":"cold"},{"stage":"medusa","age":3181,"reserves":7563,"stress":0,"worry":"cold"},{"stage":"shrinking","age":3735,"reserves":7168,"stress":7020,"worry":"storm"},{"stage":"blob","age":3825,"reserves":5368,"stress":7020,"worry":"storm"},{"stage":"polyp","age":3885,"reserves":4168,"stress":0,"worry":"storm"},{"stage":"ephyra","age":4381,"reserves":5476,"stress":0,"worry":"storm"},{"stage":"medusa","age":4501,"reserves":5156,"stress":0,"worry":"storm"}]},{"genes":{"hue":188,"tentacles":18,"speed":2,"thrift":3,"calm":2},"parent":2,"born":2940,"stage":"medusa","age":903,"stage_age":783,"reserves":0,"stress":10000,"worry":"hunger","ripeness":0,"buds":0,"chapters":[{"stage":"ephyra","age":0,"reserves":2500,"stress":0,"worry":"stirring"},{"stage":"medusa","age":120,"reserves":3740,"stress":0,"worry":"stirring"}]},{"genes":{"hue":188,"tentacles":18,"speed":2,"thrift":3,"calm":2},"parent":3,"born":2940,"stage":"polyp","age":4640,"stage_age":3684,"reserves":0,"stress":0,"worry":"hunger","ripeness":40,"buds":0,"chapters":[{"stage":"ephyra","age":0,"reserves":2500,"stress":0,"worry":"stirring"},{"stage":"medusa","age":120,"reserves":3740,"stress":0,"worry":"stirring"},{"stage":"shrinking","age":806,"reserves":6382,"stress":7008,"worry":"heat"},{"stage":"blob","age":896,"reserves":4582,"stress":7008,"worry":"heat"},{"stage":"polyp","age":956,"reserves":3382,"stress":0,"worry":"heat"}]},{"genes":{"hue":188,"tentacles":18,"speed":2,"thrift":3,"calm":2},"parent":1,"born":2951,"stage":"polyp","age":1700,"stage_age":755,"reserves":0,"stress":0,"worry":"hunger","ripeness":0,"buds":0,"chapters":[{"stage":"ephyra","age":0,"reserves":2500,"stress":0,"worry":"stirring"},{"stage":"medusa","age":120,"reserves":3740,"stress":0,"worry":"stirring"},{"stage":"shrinking","age":795,"reserves":5994,"stress":7008,"worry":"heat"},{"stage":"blob","age":885,"reserves":4194,"stress":7008,"worry":"heat"},{"stage":"polyp","age":945,"reserves":2994,"stress":0,"worry":"heat"}]},{"genes":{"hue":188,"tentacles":18,"speed":2,"thrift":3,"calm":2},"parent":0,"born":3003,"stage":"polyp","age":1857,"stage_age":964,"reserves":0,"stress":0,"worry":"hunger","ripeness":0,"buds":0,"chapters":[{"stage":"ephyra","age":0,"reserves":2500,"stress":0,"worry":"stirring"},{"stage":"medusa","age":120,"reserves":1660,"stress":0,"worry":"stirring"},{"stage":"shrinking","age":743,"reserves":7138,"stress":7008,"worry":"heat"},{"stage":"blob","age":833,"reserves":5338,"stress":7008,"worry":"heat"},{"stage":"polyp","age":893,"reserves":4138,"stress":0,"worry":"heat"}]},{"genes":{"hue":188,"tentacles":18,"speed":2,"thrift":3,"calm":2},"parent":1,"born":3011,"stage":"polyp","age":1768,"stage_age":883,"reserves":0,"stress":0,"worry":"hunger","ripeness":0,"buds":0,"chapters":[{"stage":"ephyra","age":0,"reserves":2500,"stress":0,"worry":"stirring"},{"stage":"medusa","age":120,"reserves":3220,"stress":0,"worry":"stirring"},{"stage":"shrinking","age":735,"reserves":4634,"stress":7008,"worry":"heat"},{"stage":"blob","age":825,"reserves":2834,"stress":7008,"worry":"heat"},{"stage":"polyp","age":885,"reserves":1634,"stress":0,"worry":"heat"}]},{"genes":{"hue":188,"tentacles":18,"speed":2,"thrift":3,"calm":2},"parent":2,"born":3064,"stage":"polyp","age":1526,"stage_age":694,"reserves":0,"stress":0,"worry":"hunger","ripeness":0,"buds":0,"chapters":[{"stage":"ephyra","age":0,"reserves":2500,"stress":0,"worry":"stirring"},{"stage":"medusa","age":120,"reserves":2180,"stress":0,"worry":"stirring"},{"stage":"shrinking","age":682,"reserves":4630,"stress":7008,"worry":"heat"},{"stage":"blob","age":772,"reserves":2830,"stress":7008,"worry":"heat"},{"stage":"polyp","age":832,"reserves":1630,"stress":0,"worry":"heat"}]},{"genes":{"hue":188,"tentacles":18,"speed":2,"thrift":3,"calm":2},"parent":4,"born":3065,"stage":"medusa","age":640,"stage_age":520,"reserves":0,"stress":8680,"worry":"hunger","ripeness":0,"buds":0,"chapters":[{"stage":"ephyra","age":0,"reserves":2500,"stress":0,"worry":"stirring"},{"stage":"medusa","age":120,"reserves":1660,"stress":0,"worry":"stirring"}]},{"genes":{"hue":188,"tentacles":18,"speed":2,"thrift":3,"calm":2},"parent":3,"born":3123,"stage":"medusa","age":816,"stage_age":696,"reserves":0,"stress":10000,"worry":"hunger","ripeness":0,"buds":0,"chapters":[{"stage":"ephyra","age":0,"reserves":2500,"stress":0,"worry":"stirring"},{"stage":"medusa","age":120,"reserves":1660,"stress":0,"worry":"stirring"}]},{"genes":{"hue":188,"tentacles":18,"speed":2,"thrift":3,"calm":2},"parent":4,"born":3248,"stage":"polyp","age":1227,"stage_age":769,"reserves":0,"stress":0,"worry":"hunger","ripeness":0,"buds":0,"chapters":[{"stage":"ephyra","age":0,"reserves":2500,"stress":0,"worry":"stirring"},{"stage":"medusa","age":120,"reserves":1660,"stress":0,"worry":"stirring"},{"stage":"shrinking","age":308,"reserves":4444,"stress":8100,"worry":"hunger"},{"stage":"blob","age":398,"reserves":2644,"stress":8100,"worry":"heat"},{"stage":"polyp","age":458,"reserves":1444,"stress":0,"worry":"heat"}]},{"genes":{"hue":188,"tentacles":18,"speed":2,"thrift":3,"calm":2},"parent":9,"born":4380,"stage":"polyp","age":3341,"stage_age":2281,"reserves":0,"stress":0,"worry":"hunger","ripeness":0,"buds":0,"chapters":[{"stage":"ephyra","age":0,"reserves":2500,"stress":0,"worry":"stirring"},{"stage":"medusa","age":120,"reserves":2700,"stress":0,"worry":"stirring"},{"stage":"shrinking","age":910,"reserves":6530,"stress":7000,"worry":"cold"},{"stage":"blob","age":1000,"reserves":4730,"stress":7000,"worry":"cold"},{"stage":"polyp","age":1060,"reserves":3530,"stress":0,"worry":"cold"}]},{"genes":{"hue":188,"tentacles":18,"speed":2,"thrift":3,"calm":2},"parent":0,"born":4383,"stage":"polyp","age":3143,"stage_age":2086,"reserves":0,"stress":0,"worry":"hunger","ripeness":0,"buds":0,"chapters":[{"stage":"ephyra","age":0,"reserves":2500,"stress":0,"worry":"stirring"},{"stage":"medusa","age":120,"reserves":4260,"stress":0,"worry":"stirring"},{"stage":"shrinking","age":907,"reserves":6046,"stress":7000,"worry":"cold"},{"stage":"blob","age":997,"reserves":4246,"stress":7000,"worry":"cold"},{"stage":"polyp","age":1057,"reserves":3046,"stress":0,"worry":"cold"}]},{"genes":{"hue":188,"tentacles":18,"speed":2,"thrift":3,"calm":2},"parent":1,"born":4448,"stage":"polyp","age":3052,"stage_age":2060,"reserves":0,"stress":0,"worry":"hunger","ripeness":0,"buds":0,"chapters":[{"stage":"ephyra","age":0,"reserves":2500,"stress":0,"worry":"stirring"},{"stage":"medusa","age":120,"reserves":2700,"stress":0,"worry":"stirring"},{"stage":"shrinking","age":842,"reserves":6306,"stress":7000,"worry":"cold"},{"stage":"blob","age":932,"reserves":4506,"stress":7000,"worry":"cold"},{"stage":"polyp","age":992,"reserves":3306,"stress":0,"worry":"cold"}]},{"genes":{"hue":188,"tentacles":18,"speed":2,"thrift":3,"calm":2},"parent":2,"born":4576,"stage":"polyp","age":3063,"stage_age":2199,"reserves":0,"stress":0,"worry":"hunger","ripeness":0,"buds":2,"chapters":[{"stage":"ephyra","age":0,"reserves":2500,"stress":0,"worry":"stirring"},{"stage":"medusa","age":120,"reserves":2180,"stress":0,"worry":"stirring"},{"stage":"shrinking","age":714,"reserves":5762,"stress":7000,"worry":"cold"},{"stage":"blob","age":804,"reserves":3962,"stress":7000,"worry":"cold"},{"stage":"polyp","age":864,"reserves":2762,"stress":0,"worry":"cold"}]},{"genes":{"hue":188,"tentacles":18,"speed":2,"thrift":3,"calm":2},"parent":9,"born":4905,"stage":"medusa","age":488,"stage_age":368,"reserves":0,"stress":10000,"worry":"hunger","ripeness":0,"buds":0,"chapters":[{"stage":"ephyra","age":0,"reserves":2500,"stress":0,"worry":"stirring"},{"stage":"medusa","age":120,"reserves":1660,"stress":0,"worry":"stirring"}]},{"genes":{"hue":188,"tentacles":18,"speed":2,"thrift":3,"calm":2},"parent":2,"born":5830,"stage":"polyp","age":2080,"stage_age":1085,"reserves":3786,"stress":0,"worry":"hunger","ripeness":0,"buds":1,"chapters":[{"stage":"ephyra","age":0,"reserves":2500,"stress":0,"worry":"stirring"},{"stage":"medusa","age":120,"reserves":3740,"stress":0,"worry":"stirring"},{"stage":"shrinking","age":845,"reserves":5176,"stress":7020,"worry":"storm"},{"stage":"blob","age":935,"reserves":3376,"stress":7020,"worry":"storm"},{"stage":"polyp","age":995,"reserves":2176,"stress":0,"worry":"storm"}]},{"genes":{"hue":188,"tentacles":18,"speed":2,"thrift":3,"calm":2},"parent":9,"born":5838,"stage":"medusa","age":2072,"stage_age":524,"reserves":9386,"stress":0,"worry":"storm","ripeness":0,"buds":0,"chapters":[{"stage":"ephyra","age":0,"reserves":2500,"stress":0,"worry":"stirring"},{"stage":"medusa","age":120,"reserves":2700,"stress":0,"worry":"stirring"},{"stage":"shrinking","age":837,"reserves":6316,"stress":7020,"worry":"storm"},{"stage":"blob","age":927,"reserves":4516,"stress":7020,"worry":"storm"},{"stage":"polyp","age":987,"reserves":3316,"stress":0,"worry":"storm"},{"stage":"ephyra","age":1428,"reserves":4034,"stress":0,"worry":"storm"},{"stage":"medusa","age":1548,"reserves":4754,"stress":0,"worry":"storm"}]},{"genes":{"hue":188,"tentacles":18,"speed":2,"thrift":3,"calm":2},"parent":4,"born":5885,"stage":"polyp","age":1884,"stage_age":944,"reserves":0,"stress":0,"worry":"hunger","ripeness":0,"buds":0,"chapters":[{"stage":"ephyra","age":0,"reserves":2500,"stress":0,"worry":"stirring"},{"stage":"medusa","age":120,"reserves":1660,"stress":0,"worry":"stirring"},{"stage":"shrinking","age":790,"reserves":5320,"stress":7020,"worry":"storm"},{"stage":"blob","age":880,"reserves":3520,"stress":7020,"worry":"storm"},{"stage":"polyp","age":940,"reserves":2320,"stress":0,"worry":"storm"}]},{"genes":{"hue":188,"tentacles":18,"speed":2,"thrift":3,"calm":2},"parent":9,"born":5940,"stage":"polyp","age":1695,"stage_age":810,"reserves":0,"stress":0,"worry":"hunger","ripeness":0,"buds":0,"chapters":[{"stage":"ephyra","age":0,"reserves":2500,"stress":0,"worry":"stirring"},{"stage":"medusa","age":120,"reserves":3740,"stress":0,"worry":"stirring"},{"stage":"shrinking","age":735,"reserves":6500,"stress":7020,"worry":"storm"},{"stage":"blob","age":825,"reserves":4700,"stress":7020,"worry":"storm"},{"stage":"polyp","age":885,"reserves":3500,"stress":0,"worry":"storm"}]},{"genes":{"hue":188,"tentacles":18,"speed":2,"thrift":3,"calm":2},"parent":4,"born":6002,"stage":"polyp","age":1763,"stage_age":940,"reserves":0,"stress":0,"worry":"hunger","ripeness":0,"buds":0,"chapters":[{"stage":"ephyra","age":0,"reserves":2500,"stress":0,"worry":"stirring"},{"stage":"medusa","age":120,"reserves":2180,"stress":0,"worry":"stirring"},{"stage":"shrinking","age":673,"reserves":5284,"stress":7020,"worry":"storm"},{"stage":"blob","age":763,"reserves":3484,"stress":7020,"worry":"storm"},{"stage":"polyp","age":823,"reserves":2284,"stress":0,"worry":"storm"}]},{"genes":{"hue":188,"tentacles":18,"speed":2,"thrift":3,"calm":2},"parent":22,"born":6002,"stage":"polyp","age":1908,"stage_age":1085,"reserves":1354,"stress":0,"worry":"hunger","ripeness":0,"buds":2,"chapters":[{"stage":"ephyra","age":0,"reserves":2500,"stress":0,"worry":"stirring"},{"stage":"medusa","age":120,"reserves":1660,"stress":0,"worry":"stirring"},{"stage":"shrinking","age":673,"reserves":7644,"stress":7020,"worry":"storm"},{"stage":"blob","age":763,"reserves":5844,"stress":7020,"worry":"storm"},{"stage":"polyp","age":823,"reserves":4644,"stress":0,"worry":"storm"}]},{"genes":{"hue":188,"tentacles":18,"speed":2,"thrift":3,"calm":2},"parent":22,"born":6188,"stage":"medusa","age":514,"stage_age":394,"reserves":0,"stress":10000,"worry":"hunger","ripeness":0,"buds":0,"chapters":[{"stage":"ephyra","age":0,"reserves":2500,"stress":0,"worry":"stirring"},{"stage":"medusa","age":120,"reserves":2700,"stress":0,"worry":"stirring"}]},{"genes":{"hue":188,"tentacles":18,"speed":2,"thrift":3,"calm":2},"parent":9,"born":7260,"stage":"medusa","age":650,"stage_age":530,"reserves":9340,"stress":0,"worry":"stirring","ripeness":0,"buds":0,"chapters":[{"stage":"ephyra","age":0,"reserves":2500,"stress":0,"worry":"stirring"},{"stage":"medusa","age":120,"reserves":3740,"stress":0,"worry":"stirring"}]},{"genes":{"hue":188,"tentacles":18,"speed":2,"thrift":3,"calm":2},"parent":2,"born":7264,"stage":"medusa","age":646,"stage_age":526,"reserves":9384,"stress":0,"worry":"stirring","ripeness":0,"buds":0,"chapters":[{"stage":"ephyra","age":0,"reserves":2500,"stress":0,"worry":"stirring"},{"stage":"medusa","age":120,"reserves":2700,"stress":0,"worry":"stirring"}]},{"genes":{"hue":188,"tentacles":18,"speed":2,"thrift":3,"calm":2},"parent":29,"born":7633,"stage":"medusa","age":277,"stage_age":157,"reserves":3416,"stress":0,"worry":"stirring","ripeness":0,"buds":0,"chapters":[{"stage":"ephyra","age":0,"reserves":2500,"stress":0,"worry":"stirring"},{"stage":"medusa","age":120,"reserves":2180,"stress":0,"worry":"stirring"}]},{"genes":{"hue":188,"tentacles":18,"speed":2,"thrift":3,"calm":2},"parent":29,"born":7693,"stage":"medusa","age":217,"stage_age":97,"reserves":2576,"stress":0,"worry":"stirring","ripeness":0,"buds":0,"chapters":[{"stage":"ephyra","age":0,"reserves":2500,"stress":0,"worry":"stirring"},{"stage":"medusa","age":120,"reserves":2180,"stress":0,"worry":"stirring"}]},{"genes":{"hue":188,"tentacles":18,"speed":2,"thrift":3,"calm":2},"parent":24,"born":7812,"stage":"ephyra","age":98,"stage_age":98,"reserves":3894,"stress":0,"worry":"stirring","ripeness":0,"buds":0,"chapters":[{"stage":"ephyra","age":0,"reserves":2500,"stress":0,"worry":"stirring"}]}],"age":7910},"bodies":[{"position":{"x":246,"y":508},"velocity":{"x":0,"y":0},"lean":3.6117813738708807e-19,"perch":3},{"position":{"x":506,"y":508},"velocity":{"x":0,"y":0},"lean":-7.371071638494948e-34,"perch":8},{"position":{"x":223.71278691780049,"y":250.98403698144605},"velocity":{"x":0.5419785529833971,"y":6.56629393015044},"lean":-0.08685936719256562,"perch":3},{"position":{"x":558,"y":508},"velocity":{"x":0,"y":0},"lean":1.0277608139042262e-23,"perch":9},{"position":{"x":506,"y":508},"velocity":{"x":0,"y":0},"lean":-5.100703623457025e-24,"perch":8},{"position":{"x":539.8479868884202,"y":266.7377404662642},"velocity":{"x":-1.5256870397002489,"y":-2.404356198562064},"lean":-0.38529708565932314},{"position":{"x":502.7986268633373,"y":131.68318606576247},"velocity":{"x":-1.5321795925446606,"y":0.8541770259214307},"lean":-0.3985442086510975},{"position":{"x":272.33020299418007,"y":295.1671716727129},"velocity":{"x":-0.2206722438512952,"y":2.668559365546539},"lean":0.3612131045078415},{"position":{"x":653.6901820154897,"y":322.8864195502466},"velocity":{"x":-2.6272138891338717,"y":-0.21269966350733635},"lean":-0.7972381211153493},{"position":{"x":196.43534627122062,"y":150.94982080128102},"velocity":{"x":-2.7448570759904025,"y":-2.3639092339847876},"lean":-0.8262705068362696},{"position":{"x":215.59962889252037,"y":349.21922062484197},"velocity":{"x":-0.8535529302411273,"y":2.0415523264944295},"lean":-0.30802426746264333},{"position":{"x":454,"y":508},"velocity":{"x":0,"y":0},"lean":-2.713282814218545e-86,"perch":7},{"position":{"x":402,"y":508},"velocity":{"x":0,"y":0},"lean":3.186936482858462e-21,"perch":6},{"position":{"x":714,"y":508},"velocity":{"x":0,"y":0},"lean":-1.0710181465887711e-25,"perch":12},{"position":{"x":610,"y":508},"velocity":{"x":0,"y":0},"lean":-5.162408194433213e-24,"perch":10},{"position":{"x":350,"y":508},"velocity":{"x":0,"y":0},"lean":6.297111627481698e-20,"perch":5},{"position":{"x":297.1521069169725,"y":285.4238763910991},"velocity":{"x":-1.5617706089738068,"y":0.9417991677823607},"lean":-0.6406078440509624},{"position":{"x":556.8563585066547,"y":263.70665505273274},"velocity":{"x":2.0238459671467455,"y":2.1038852936719734},"lean":0.5365713731778144},{"position":{"x":90,"y":508},"velocity":{"x":0,"y":0},"lean":-1.6165625773958153e-21,"perch":0},{"position":{"x":714,"y":508},"velocity":{"x":0,"y":0},"lean":4.415460842804209e-55,"perch":12},{"position":{"x":402,"y":508},"velocity":{"x":0,"y":0},"lean":-8.422208572982448e-51,"perch":6},{"position":{"x":350,"y":508},"velocity":{"x":0,"y":0},"lean":-1.2446122235862462e-50,"perch":5},{"position":{"x":610,"y":508},"velocity":{"x":0,"y":0},"lean":3.3634585098038365e-53,"perch":10},{"position":{"x":151.47796534342595,"y":100.75428619245974},"velocity":{"x":0.8674527913500936,"y":0.1265663144813567},"lean":0.3353060826208802},{"position":{"x":662,"y":508},"velocity":{"x":0,"y":0},"lean":-2.1960016955965343e-28,"perch":11},{"position":{"x":249.67829091600217,"y":262.8808609297279},"velocity":{"x":-1.4699189153760415,"y":1.1894441640973716},"lean":0.07804579003882968},{"position":{"x":766,"y":508},"velocity":{"x":0,"y":0},"lean":-2.935698767404252e-25,"perch":13},{"position":{"x":558,"y":508},"velocity":{"x":0,"y":0},"lean":-3.200368641509536e-22,"perch":9},{"position":{"x":818,"y":508},"velocity":{"x":0,"y":0},"lean":-4.047535180496119e-25,"perch":14},{"position":{"x":142,"y":508},"velocity":{"x":0,"y":0},"lean":-5.665073272215882e-29,"perch":1},{"position":{"x":726.5770837060334,"y":265.81657411438505},"velocity":{"x":-0.4298788352888221,"y":-2.351392334295641},"lean":-0.5711523807556382},{"position":{"x":845.1733189312041,"y":165.4390373089824},"velocity":{"x":-0.4802245433156682,"y":0.9481468655574097},"lean":0.05885303845897978},{"position":{"x":424.66827167782554,"y":207.02791918523073},"velocity":{"x":0.5069062817166045,"y":0.3383183407823805},"lean":0.4017599153456485},{"position":{"x":481.7922976465478,"y":296.3786365006704},"velocity":{"x":-1.8736856311510746,"y":-0.9669925736108628},"lean":-0.007008183381073833},{"position":{"x":164.3895363438044,"y":302.8059404252113},"velocity":{"x":2.014699275808175,"y":-1.330524616224343},"lean":0.5431179443751971},{"position":{"x":623.850614816545,"y":339.71930536974884},"velocity":{"x":-1.957257474754375,"y":0.49422626532325675},"lean":-0.4619759959268141}],"food":{"morsels":[{"dish":"plankton","position":{"x":940.0677073273531,"y":175.42868648566727},"age":323},{"dish":"plankton","position":{"x":786.076988759147,"y":314.5930078501942},"age":311},{"dish":"plankton","position":{"x":864.4317987508175,"y":261.79388089521507},"age":292},{"dish":"plankton","position":{"x":622.4040767387089,"y":203.40118446796353},"age":277},{"dish":"plankton","position":{"x":943.1265974233095,"y":257.4145962433106},"age":257},{"dish":"plankton","position":{"x":893.7908986967777,"y":241.59233411657516},"age":211},{"dish":"plankton","position":{"x":126.52820871165541,"y":83.78900534349758},"age":199},{"dish":"plankton","position":{"x":756.7035187233593,"y":166.57260182091878},"age":195},{"dish":"plankton","position":{"x":884.3987532922969,"y":87.26068847188999},"age":193},{"dish":"plankton","position":{"x":808.9459490081347,"y":75.74641174359444},"age":192},{"dish":"plankton","position":{"x":667.6564740762745,"y":77.93824248909716},"age":182},{"dish":"plankton","position":{"x":753.5721257882909,"y":340.14156167725946},"age":170},{"dish":"plankton","position":{"x":385.0246409629673,"y":107.84730585678946},"age":168},{"dish":"plankton","position":{"x":744.3798078787811,"y":287.95369635411834},"age":137},{"dish":"plankton","position":{"x":50.509508780821186,"y":135.45476809526127},"age":132},{"dish":"plankton","position":{"x":716.8686286551268,"y":67.4602845246052},"age":127},{"dish":"plankton","position":{"x":721.7058481085041,"y":230.08810330004985},"age":124},{"dish":"plankton","position":{"x":807.7811947886545,"y":200.9543730020781},"age":116},{"dish":"plankton","position":{"x":533.3411279803483,"y":160.1498594690119},"age":105},{"dish":"plankton","position":{"x":625.5035243660287,"y":245.0319095802922},"age":102},{"dish":"plankton","position":{"x":421.21089554656595,"y":83.90676325472778},"age":94},{"dish":"plankton","position":{"x":183.59704943754784,"y":94.77493206512902},"age":92},{"dish":"plankton","position":{"x":39.79798310014582,"y":211.47584139798118},"age":87},{"dish":"plankton","position":{"x":645.4030402449515,"y":75.60358885796077},"age":76},{"dish":"plankton","position":{"x":582.7331021040915,"y":381.5163241934332},"age":70},{"dish":"plankton","position":{"x":346.0440512929349,"y":313.7665383892537},"age":64},{"dish":"plankton","position":{"x":544.8513200799537,"y":251.40697597013764},"age":54},{"dish":"plankton","position":{"x":442.6345867043811,"y":281.4050572097283},"age":47},{"dish":"plankton","position":{"x":399.69179818759324,"y":89.2513031865116},"age":45},{"dish":"plankton","position":{"x":208.66962577436735,"y":275.4143255924449},"age":42},{"dish":"plankton","position":{"x":312.3261816959489,"y":100.4771351605829},"age":40},{"dish":"plankton","position":{"x":826.9969735093306,"y":379.8466716900618},"age":25},{"dish":"plankton","position":{"x":808.3909316063899,"y":375.32270919236504},"age":21},{"dish":"plankton","position":{"x":191.651959128962,"y":88.03924947530152},"age":17},{"dish":"plankton","position":{"x":124.81692342083056,"y":64.05073592105173},"age":5}]},"water":{"gusts":[{"position":{"x":281.17515039278214,"y":118.07602666057838},"direction":{"x":-0.0,"y":1},"ticks_left":20},{"position":{"x":277.9780907582562,"y":134.14873081991215},"direction":{"x":-0.3826834323650898,"y":0.9238795325112867},"ticks_left":20},{"position":{"x":268.87363520261715,"y":147.77451147041336},"direction":{"x":-0.7071067811865475,"y":0.7071067811865476},"ticks_left":20},{"position":{"x":255.2478545521159,"y":156.8789670260524},"direction":{"x":-0.9238795325112867,"y":0.38268343236508984},"ticks_left":20},{"position":{"x":239.17515039278214,"y":160.07602666057838},"direction":{"x":-1,"y":6.123233995736766e-17},"ticks_left":20},{"position":{"x":223.10244623344838,"y":156.8789670260524},"direction":{"x":-0.9238795325112867,"y":-0.3826834323650897},"ticks_left":20},{"position":{"x":209.47666558294713,"y":147.7745114704134},"direction":{"x":-0.7071067811865476,"y":-0.7071067811865475},"ticks_left":20},{"position":{"x":200.37221002730809,"y":134.14873081991215},"direction":{"x":-0.3826834323650899,"y":-0.9238795325112867},"ticks_left":20},{"position":{"x":197.17515039278214,"y":118.07602666057838},"direction":{"x":-1.2246467991473532e-16,"y":-1},"ticks_left":20},{"position":{"x":200.37221002730809,"y":102.00332250124461},"direction":{"x":0.38268343236508967,"y":-0.9238795325112868},"ticks_left":20},{"position":{"x":209.47666558294713,"y":88.37754185074338},"direction":{"x":0.7071067811865475,"y":-0.7071067811865477},"ticks_left":20},{"position":{"x":223.10244623344835,"y":79.27308629510435},"direction":{"x":0.9238795325112865,"y":-0.38268343236509034},"ticks_left":20},{"position":{"x":239.17515039278214,"y":76.07602666057838},"direction":{"x":1,"y":-1.8369701987210297e-16},"ticks_left":20},{"position":{"x":255.24785455211594,"y":79.27308629510435},"direction":{"x":0.9238795325112866,"y":0.38268343236509},"ticks_left":20},{"position":{"x":268.87363520261715,"y":88.37754185074337},"direction":{"x":0.7071067811865477,"y":0.7071067811865474},"ticks_left":20},{"position":{"x":277.9780907582562,"y":102.00332250124458},"direction":{"x":0.3826834323650904,"y":0.9238795325112865},"ticks_left":20}]},"meals":0}
