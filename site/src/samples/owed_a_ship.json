{"palaces":[{"daylight":{"pieces":[[{"column":7,"story":0},"porch"],[{"column":6,"story":0},"hall"],[{"column":5,"story":0},"well"],[{"column":11,"story":0},"hall"],[{"column":4,"story":0},"hall"],[{"column":12,"story":0},"hall"],[{"column":3,"story":0},"storeroom"],[{"column":13,"story":0},"storeroom"],[{"column":2,"story":0},"storeroom"],[{"column":14,"story":0},"storeroom"],[{"column":1,"story":0},"porch"],[{"column":15,"story":0},"well"],[{"column":16,"story":0},"hall"],[{"column":17,"story":0},"porch"],[{"column":7,"story":1},"porch"],[{"column":6,"story":1},"hall"],[{"column":5,"story":1},"well"],[{"column":11,"story":1},"porch"],[{"column":4,"story":1},"hall"],[{"column":12,"story":1},"hall"],[{"column":3,"story":1},"storeroom"],[{"column":13,"story":1},"storeroom"],[{"column":2,"story":1},"storeroom"],[{"column":14,"story":1},"hall"],[{"column":1,"story":1},"porch"],[{"column":15,"story":1},"well"],[{"column":16,"story":1},"hall"],[{"column":17,"story":1},"porch"],[{"column":7,"story":2},"porch"],[{"column":6,"story":2},"hall"],[{"column":5,"story":2},"well"],[{"column":11,"story":2},"porch"],[{"column":4,"story":2},"hall"],[{"column":12,"story":2},"hall"],[{"column":3,"story":2},"storeroom"],[{"column":13,"story":2},"storeroom"],[{"column":2,"story":2},"hall"],[{"column":14,"story":2},"hall"],[{"column":15,"story":2},"well"],[{"column":16,"story":2},"hall"],[{"column":6,"story":3},"hall"],[{"column":5,"story":3},"well"],[{"column":4,"story":3},"hall"],[{"column":12,"story":3},"porch"],[{"column":3,"story":3},"hall"],[{"column":13,"story":3},"hall"],[{"column":14,"story":3},"hall"],[{"column":15,"story":3},"well"],[{"column":16,"story":3},"porch"],[{"column":6,"story":4},"porch"],[{"column":5,"story":4},"well"],[{"column":4,"story":4},"porch"]],"doors":[[{"column":1,"story":0},"shut"],[{"column":4,"story":0},"open"],[{"column":5,"story":0},"open"],[{"column":10,"story":0},"open"],[{"column":11,"story":0},"open"],[{"column":14,"story":0},"shut"],[{"column":15,"story":0},"open"],[{"column":1,"story":1},"shut"],[{"column":14,"story":1},"open"],[{"column":13,"story":3},"open"]]},"frescoes":[[{"column":1,"story":1},9],[{"column":17,"story":1},9],[{"column":7,"story":2},9],[{"column":11,"story":2},9],[{"column":12,"story":3},9],[{"column":16,"story":3},9],[{"column":6,"story":4},9],[{"column":4,"story":4},9],[{"column":1,"story":0},8],[{"column":17,"story":0},8],[{"column":7,"story":1},8],[{"column":11,"story":1},8],[{"column":14,"story":3},8],[{"column":7,"story":0},7],[{"column":11,"story":0},7],[{"column":14,"story":1},7],[{"column":16,"story":1},7],[{"column":6,"story":2},7],[{"column":12,"story":2},7],[{"column":14,"story":2},7],[{"column":16,"story":2},7],[{"column":6,"story":3},7],[{"column":4,"story":3},7],[{"column":13,"story":3},7],[{"column":12,"story":0},6],[{"column":16,"story":0},6],[{"column":6,"story":1},6]],"painters":[[{"column":4,"story":2},2],[{"column":12,"story":1},3],[{"column":6,"story":0},1]],"jars":[[{"column":3,"story":0},9],[{"column":13,"story":0},9],[{"column":2,"story":0},9],[{"column":14,"story":0},9],[{"column":3,"story":1},9],[{"column":2,"story":1},9],[{"column":3,"story":2},9]]},{"daylight":{"pieces":[[{"column":11,"story":0},"hall"],[{"column":12,"story":0},"well"],[{"column":13,"story":0},"hall"],[{"column":7,"story":0},"hall"],[{"column":6,"story":0},"well"],[{"column":5,"story":0},"hall"]],"doors":[]},"frescoes":[[{"column":11,"story":0},8],[{"column":13,"story":0},8],[{"column":7,"story":0},8],[{"column":5,"story":0},8]],"painters":[],"jars":[]}],"shown":1,"earned":[[0,"first_light"],[0,"oil_store"],[0,"well_rooms"],[0,"grandstand"],[0,"deep_well"],[1,"first_light"]]}
