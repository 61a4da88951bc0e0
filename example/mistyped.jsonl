{"id":"A-1004","date":"2026-11-04","customer":"Tienda Lupita","lines":[{"sku":"jabon","quantity":1,"price":116.00}],"total":116.00}
