{"seed":3,"colony":{"animals":[{"genes":{"hue":42,"tentacles":12,"speed":3,"thrift":1,"calm":3},"born":0,"stage":"medusa","age":2636,"stage_age":829,"reserves":0,"stress":3078,"worry":"hunger","ripeness":0,"buds":0,"chapters":[{"stage":"larva","age":0,"reserves":4000,"stress":0,"worry":"stirring"},{"stage":"polyp","age":90,"reserves":3820,"stress":0,"worry":"stirring"},{"stage":"ephyra","age":301,"reserves":4682,"stress":0,"worry":"stirring"},{"stage":"medusa","age":421,"reserves":5682,"stress":0,"worry":"stirring"},{"stage":"shrinking","age":876,"reserves":8074,"stress":7020,"worry":"heat"},{"stage":"blob","age":966,"reserves":6274,"stress":7020,"worry":"heat"},{"stage":"polyp","age":1026,"reserves":5074,"stress":0,"worry":"heat"},{"stage":"ephyra","age":1687,"reserves":8352,"stress":0,"worry":"heat"},{"stage":"medusa","age":1807,"reserves":8312,"stress":0,"worry":"heat"}]},{"genes":{"hue":42,"tentacles":12,"speed":3,"thrift":1,"calm":3},"parent":0,"born":180,"stage":"medusa","age":2195,"stage_age":632,"reserves":0,"stress":3078,"worry":"hunger","ripeness":0,"buds":0,"chapters":[{"stage":"ephyra","age":0,"reserves":2500,"stress":0,"worry":"stirring"},{"stage":"medusa","age":120,"reserves":3500,"stress":0,"worry":"stirring"},{"stage":"shrinking","age":696,"reserves":7596,"stress":7020,"worry":"heat"},{"stage":"blob","age":786,"reserves":5796,"stress":7020,"worry":"heat"},{"stage":"polyp","age":846,"reserves":4596,"stress":0,"worry":"heat"},{"stage":"ephyra","age":1443,"reserves":4682,"stress":0,"worry":"heat"},{"stage":"medusa","age":1563,"reserves":3602,"stress":0,"worry":"heat"}]},{"genes":{"hue":42,"tentacles":12,"speed":3,"thrift":1,"calm":3},"parent":0,"born":240,"stage":"medusa","age":2376,"stage_age":734,"reserves":0,"stress":3078,"worry":"hunger","ripeness":0,"buds":0,"chapters":[{"stage":"ephyra","age":0,"reserves":2500,"stress":0,"worry":"stirring"},{"stage":"medusa","age":120,"reserves":4020,"stress":0,"worry":"stirring"},{"stage":"shrinking","age":636,"reserves":6996,"stress":7020,"worry":"heat"},{"stage":"blob","age":726,"reserves":5196,"stress":7020,"worry":"heat"},{"stage":"polyp","age":786,"reserves":3996,"stress":0,"worry":"heat"},{"stage":"ephyra","age":1522,"reserves":9524,"stress":0,"worry":"heat"},{"stage":"medusa","age":1642,"reserves":9476,"stress":0,"worry":"heat"}]},{"genes":{"hue":42,"tentacles":12,"speed":3,"thrift":1,"calm":3},"parent":0,"born":1500,"stage":"medusa","age":1069,"stage_age":949,"reserves":0,"stress":3135,"worry":"hunger","ripeness":0,"buds":0,"chapters":[{"stage":"ephyra","age":0,"reserves":2500,"stress":0,"worry":"stirring"},{"stage":"medusa","age":120,"reserves":6180,"stress":0,"worry":"stirring"}]},{"genes":{"hue":42,"tentacles":12,"speed":3,"thrift":1,"calm":3},"parent":1,"born":1502,"stage":"medusa","age":1041,"stage_age":921,"reserves":0,"stress":3135,"worry":"hunger","ripeness":0,"buds":0,"chapters":[{"stage":"ephyra","age":0,"reserves":2500,"stress":0,"worry":"stirring"},{"stage":"medusa","age":120,"reserves":3500,"stress":0,"worry":"stirring"}]},{"genes":{"hue":42,"tentacles":12,"speed":3,"thrift":1,"calm":3},"parent":1,"born":1562,"stage":"medusa","age":906,"stage_age":786,"reserves":0,"stress":3078,"worry":"hunger","ripeness":0,"buds":0,"chapters":[{"stage":"ephyra","age":0,"reserves":2500,"stress":0,"worry":"stirring"},{"stage":"medusa","age":120,"reserves":2980,"stress":0,"worry":"stirring"}]},{"genes":{"hue":42,"tentacles":12,"speed":3,"thrift":1,"calm":3},"parent":0,"born":1566,"stage":"medusa","age":929,"stage_age":809,"reserves":0,"stress":3135,"worry":"hunger","ripeness":0,"buds":0,"chapters":[{"stage":"ephyra","age":0,"reserves":2500,"stress":0,"worry":"stirring"},{"stage":"medusa","age":120,"reserves":3500,"stress":0,"worry":"stirring"}]},{"genes":{"hue":42,"tentacles":12,"speed":3,"thrift":1,"calm":3},"parent":2,"born":1624,"stage":"medusa","age":771,"stage_age":651,"reserves":0,"stress":3078,"worry":"hunger","ripeness":0,"buds":0,"chapters":[{"stage":"ephyra","age":0,"reserves":2500,"stress":0,"worry":"stirring"},{"stage":"medusa","age":120,"reserves":2980,"stress":0,"worry":"stirring"}]},{"genes":{"hue":42,"tentacles":12,"speed":3,"thrift":1,"calm":3},"parent":2,"born":1684,"stage":"medusa","age":737,"stage_age":617,"reserves":0,"stress":3135,"worry":"hunger","ripeness":0,"buds":0,"chapters":[{"stage":"ephyra","age":0,"reserves":2500,"stress":0,"worry":"stirring"},{"stage":"medusa","age":120,"reserves":1940,"stress":0,"worry":"stirring"}]}],"age":2880},"bodies":[{"position":{"x":587.3529619339672,"y":275.7973293212881},"velocity":{"x":-2.9383983575428068,"y":-1.4246161294305497},"lean":-0.6960658338223219,"frightened_until":0},{"position":{"x":437.3207366836081,"y":135.7459548815985},"velocity":{"x":-1.2544493650397985,"y":-1.9667335564256947},"lean":-0.5097436050086903,"frightened_until":0},{"position":{"x":849.5374455981467,"y":103.92404355133945},"velocity":{"x":0.5631916496779787,"y":-0.503304791257203},"lean":0.265841247445233,"frightened_until":0},{"position":{"x":551.7954285615929,"y":362.23039447509086},"velocity":{"x":-1.683346843827369,"y":-0.1768946035598778},"lean":-0.6431503597861453,"frightened_until":0},{"position":{"x":246.28455909849708,"y":135.9014641428814},"velocity":{"x":3.1530849205541096,"y":0.9499989859591691},"lean":0.40411695408548604,"frightened_until":0},{"position":{"x":852.7853259813872,"y":275.8079899557461},"velocity":{"x":0.2571976897108488,"y":-0.7631170263693933},"lean":0.22190557999676586,"frightened_until":0},{"position":{"x":216.12764253156718,"y":295.17157090175937},"velocity":{"x":-3.039110792510561,"y":1.7737043707735576},"lean":-0.7506276205740401,"frightened_until":0},{"position":{"x":278.4157026787692,"y":150.48824416771407},"velocity":{"x":2.487243223847171,"y":-1.296897185359218},"lean":0.5990574950658573,"frightened_until":0},{"position":{"x":844.4093235111062,"y":343.1246433230369},"velocity":{"x":-1.4619623020325636,"y":0.3152248040625954},"lean":-0.06270067559914626,"frightened_until":0}],"food":{"morsels":[]},"water":{"gusts":[]},"meals":5}
