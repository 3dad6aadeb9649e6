<!doctype html>
<html lang="en">
<head>
  <meta charset="utf-8">
  <meta name="viewport" content="width=device-width, initial-scale=1">
  <title>Beads in the Right Order</title>
  <meta name="description" content="Race jumbled beads down slides that you can bend, so that they land in the order each necklace needs.">
  %SCRIPTS%
  %STYLES%
</head>
<body></body>
</html>
