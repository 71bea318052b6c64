stet 55

limits src/demo/main.stet
  may connect to $RELAY_URL
