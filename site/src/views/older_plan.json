{"bed":{"outline":{"corners":[{"x":0,"y":0},{"x":400,"y":0},{"x":400,"y":200},{"x":0,"y":200}]},"plants":[{"group":1,"species":1,"at":{"x":60,"y":60},"ground":10,"seed":37},{"group":1,"species":1,"at":{"x":79,"y":92},"ground":10,"seed":38},{"group":1,"species":1,"at":{"x":98,"y":60},"ground":10,"seed":39},{"group":2,"species":2,"at":{"x":200,"y":100},"ground":30,"seed":74}]},"species":[[1,{"name":"Pink","latin":"","form":"mound","color":"pink","foliage":"green","is_evergreen":false,"spread":40,"heights":[20,20,20,20,20,20,20,20,20,20,20,20],"flowering":["may","june","july"],"years_to_mature":1}],[2,{"name":"Giant","latin":"","form":"bush","color":"yellow","foliage":"green","is_evergreen":false,"spread":120,"heights":[0,0,0,0,0,180,180,180,180,0,0,0],"flowering":["august"],"years_to_mature":3}],[3,{"name":"Bulb","latin":"","form":"cup","color":"red","foliage":"green","is_evergreen":false,"spread":12,"heights":[0,0,20,40,0,0,0,0,0,0,0,0],"flowering":["april"],"years_to_mature":1}]],"groups":[[1,{"species":1,"center":{"x":60,"y":60},"count":3,"spacing":"normal","drift":"round"}],[2,{"species":2,"center":{"x":200,"y":100},"count":1,"spacing":"normal","drift":"round"}],[3,{"species":3,"center":{"x":200,"y":100},"count":3,"spacing":"normal","drift":"round"}]],"spots":[{"name":"Path","setting":"path","at":{"x":200,"y":500},"eye":160}],"owned":[[1,1]]}
