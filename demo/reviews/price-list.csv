product;original_price;price
signal-head;1250,00;1383,34
pole;640,00;689,54
