{"seed":3,"colony":{"animals":[{"genes":{"hue":42,"tentacles":12,"speed":3,"thrift":1,"calm":3},"born":0,"stage":"medusa","age":1970,"stage_age":163,"reserves":8824,"stress":0,"worry":"heat","ripeness":0,"buds":0,"chapters":[{"stage":"larva","age":0,"reserves":4000,"stress":0,"worry":"stirring"},{"stage":"polyp","age":90,"reserves":3820,"stress":0,"worry":"stirring"},{"stage":"ephyra","age":301,"reserves":4682,"stress":0,"worry":"stirring"},{"stage":"medusa","age":421,"reserves":5682,"stress":0,"worry":"stirring"},{"stage":"shrinking","age":876,"reserves":8074,"stress":7020,"worry":"heat"},{"stage":"blob","age":966,"reserves":6274,"stress":7020,"worry":"heat"},{"stage":"polyp","age":1026,"reserves":5074,"stress":0,"worry":"heat"},{"stage":"ephyra","age":1687,"reserves":8352,"stress":0,"worry":"heat"},{"stage":"medusa","age":1807,"reserves":8312,"stress":0,"worry":"heat"}]},{"genes":{"hue":42,"tentacles":12,"speed":3,"thrift":1,"calm":3},"parent":0,"born":180,"stage":"medusa","age":1790,"stage_age":227,"reserves":3610,"stress":0,"worry":"heat","ripeness":0,"buds":0,"chapters":[{"stage":"ephyra","age":0,"reserves":2500,"stress":0,"worry":"stirring"},{"stage":"medusa","age":120,"reserves":3500,"stress":0,"worry":"stirring"},{"stage":"shrinking","age":696,"reserves":7596,"stress":7020,"worry":"heat"},{"stage":"blob","age":786,"reserves":5796,"stress":7020,"worry":"heat"},{"stage":"polyp","age":846,"reserves":4596,"stress":0,"worry":"heat"},{"stage":"ephyra","age":1443,"reserves":4682,"stress":0,"worry":"heat"},{"stage":"medusa","age":1563,"reserves":3602,"stress":0,"worry":"heat"}]},{"genes":{"hue":42,"tentacles":12,"speed":3,"thrift":1,"calm":3},"parent":0,"born":240,"stage":"medusa","age":1730,"stage_age":88,"reserves":9944,"stress":0,"worry":"heat","ripeness":0,"buds":0,"chapters":[{"stage":"ephyra","age":0,"reserves":2500,"stress":0,"worry":"stirring"},{"stage":"medusa","age":120,"reserves":4020,"stress":0,"worry":"stirring"},{"stage":"shrinking","age":636,"reserves":6996,"stress":7020,"worry":"heat"},{"stage":"blob","age":726,"reserves":5196,"stress":7020,"worry":"heat"},{"stage":"polyp","age":786,"reserves":3996,"stress":0,"worry":"heat"},{"stage":"ephyra","age":1522,"reserves":9524,"stress":0,"worry":"heat"},{"stage":"medusa","age":1642,"reserves":9476,"stress":0,"worry":"heat"}]},{"genes":{"hue":42,"tentacles":12,"speed":3,"thrift":1,"calm":3},"parent":0,"born":1500,"stage":"medusa","age":470,"stage_age":350,"reserves":9420,"stress":0,"worry":"stirring","ripeness":0,"buds":0,"chapters":[{"stage":"ephyra","age":0,"reserves":2500,"stress":0,"worry":"stirring"},{"stage":"medusa","age":120,"reserves":6180,"stress":0,"worry":"stirring"}]},{"genes":{"hue":42,"tentacles":12,"speed":3,"thrift":1,"calm":3},"parent":1,"born":1502,"stage":"medusa","age":468,"stage_age":348,"reserves":6252,"stress":0,"worry":"stirring","ripeness":0,"buds":0,"chapters":[{"stage":"ephyra","age":0,"reserves":2500,"stress":0,"worry":"stirring"},{"stage":"medusa","age":120,"reserves":3500,"stress":0,"worry":"stirring"}]},{"genes":{"hue":42,"tentacles":12,"speed":3,"thrift":1,"calm":3},"parent":1,"born":1562,"stage":"medusa","age":408,"stage_age":288,"reserves":5652,"stress":0,"worry":"stirring","ripeness":0,"buds":0,"chapters":[{"stage":"ephyra","age":0,"reserves":2500,"stress":0,"worry":"stirring"},{"stage":"medusa","age":120,"reserves":2980,"stress":0,"worry":"stirring"}]},{"genes":{"hue":42,"tentacles":12,"speed":3,"thrift":1,"calm":3},"parent":0,"born":1566,"stage":"medusa","age":404,"stage_age":284,"reserves":8316,"stress":0,"worry":"stirring","ripeness":0,"buds":0,"chapters":[{"stage":"ephyra","age":0,"reserves":2500,"stress":0,"worry":"stirring"},{"stage":"medusa","age":120,"reserves":3500,"stress":0,"worry":"stirring"}]},{"genes":{"hue":42,"tentacles":12,"speed":3,"thrift":1,"calm":3},"parent":2,"born":1624,"stage":"medusa","age":346,"stage_age":226,"reserves":7164,"stress":0,"worry":"stirring","ripeness":0,"buds":0,"chapters":[{"stage":"ephyra","age":0,"reserves":2500,"stress":0,"worry":"stirring"},{"stage":"medusa","age":120,"reserves":2980,"stress":0,"worry":"stirring"}]},{"genes":{"hue":42,"tentacles":12,"speed":3,"thrift":1,"calm":3},"parent":2,"born":1684,"stage":"medusa","age":286,"stage_age":166,"reserves":4084,"stress":3633,"worry":"hunger","ripeness":0,"buds":0,"chapters":[{"stage":"ephyra","age":0,"reserves":2500,"stress":0,"worry":"stirring"},{"stage":"medusa","age":120,"reserves":1940,"stress":0,"worry":"stirring"}]}],"age":1970},"bodies":[{"position":{"x":92.52399151654109,"y":334.705029855049},"velocity":{"x":1.6419149694294168,"y":1.5789121667283479},"lean":0.5917145749024795},{"position":{"x":793.2993195960839,"y":336.3919687974381},"velocity":{"x":-0.9795329699970257,"y":0.534997186860422},"lean":-0.44705357480385643},{"position":{"x":488.1861541757652,"y":301.50140905348854},"velocity":{"x":-3.4990117908738103,"y":-0.6143852595131463},"lean":-0.6872524291469525},{"position":{"x":232.2526692861253,"y":142.61148415768278},"velocity":{"x":-0.30343889568195587,"y":2.0303559168132974},"lean":0.0855422085283219},{"position":{"x":742.1484373388856,"y":225.7322853466352},"velocity":{"x":-1.0385013362925573,"y":2.6885392707739935},"lean":-0.5029068505382673},{"position":{"x":727.9356118293596,"y":111.93105551483181},"velocity":{"x":-2.5076631583654243,"y":-0.3317397680188614},"lean":-0.5138621408692071},{"position":{"x":261.4305003024047,"y":274.9816691854069},"velocity":{"x":-2.2656012796895166,"y":-2.2230639401075467},"lean":-0.7460589934304308},{"position":{"x":321.90021621945294,"y":70.4397393844127},"velocity":{"x":-0.2775861217702376,"y":0.49387628545869316},"lean":0.2587950469572382},{"position":{"x":526.5601102395028,"y":259.2766786752091},"velocity":{"x":-1.3263513150637214,"y":-0.48772429551164453},"lean":-0.4376327754718055}],"food":{"morsels":[{"dish":"plankton","position":{"x":166.4462459629089,"y":143.7733909978055},"age":310},{"dish":"plankton","position":{"x":175.24357767362136,"y":154.65657739887365},"age":229},{"dish":"plankton","position":{"x":146.08604556138852,"y":382.9137077953208},"age":141},{"dish":"plankton","position":{"x":101.29914649441076,"y":98.01160689411604},"age":133},{"dish":"plankton","position":{"x":740.9751281451298,"y":352.72022123988654},"age":118},{"dish":"plankton","position":{"x":199.17101920313715,"y":163.5414367242067},"age":109},{"dish":"plankton","position":{"x":162.10080401382024,"y":376.4742266062618},"age":107},{"dish":"plankton","position":{"x":137.63479817608376,"y":88.4126697648984},"age":103},{"dish":"plankton","position":{"x":726.6427834805689,"y":281.7048678216523},"age":95},{"dish":"plankton","position":{"x":476.6533000688718,"y":97.15219481989446},"age":65},{"dish":"plankton","position":{"x":700.78016576464,"y":274.6014489472366},"age":50},{"dish":"plankton","position":{"x":403.20206742151777,"y":374.4490039654127},"age":44},{"dish":"plankton","position":{"x":499.5338160114631,"y":157.80401437361638},"age":40},{"dish":"plankton","position":{"x":675.9122611818561,"y":101.00576299108107},"age":36},{"dish":"plankton","position":{"x":749.405263630025,"y":379.0157857551837},"age":28},{"dish":"plankton","position":{"x":401.34777856158786,"y":381.1923269441097},"age":27},{"dish":"plankton","position":{"x":396.09401078843524,"y":258.87359592867483},"age":20},{"dish":"plankton","position":{"x":841.7604424785031,"y":283.8006726169779},"age":16}]},"water":{"gusts":[]},"meals":1}
