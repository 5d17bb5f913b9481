<!doctype html>
<html lang="en">
<head>
  <meta charset="utf-8">
  <meta name="viewport" content="width=device-width, initial-scale=1">
  <title>Shop Tax Return Worksheet</title>
  <meta name="description" content="Prepare a shop's monthly GST return: check its entries, apply its credit and find the cash due.">
  %SCRIPTS%
  %STYLES%
</head>
<body></body>
</html>
