{"id":"A-1001","date":"2026-11-03","customer":"Abarrotes Peña","lines":[{"sku":"JABON","quantity":100,"price":10.00},{"sku":"JABON","quantity":10,"price":10.00,"free":true},{"sku":"FIESTA","quantity":2,"price":350.00}],"discounts":[{"name":"pronto pago","amount":64.00}],"total":1636.00}
{"id":"A-1002","date":"2026-11-03","customer":"Tienda Lupita","lines":[{"sku":"JABON","quantity":1,"price":99.00},{"sku":"ARROZ","quantity":1,"price":30.00}],"total":129.00}
{"id":"A-1003","date":"2026-11-04","customer":"Tienda Lupita","lines":[{"sku":"JABON","quantity":1,"price":99.00}],"total":99.00}
