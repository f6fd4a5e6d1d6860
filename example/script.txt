The tide was out. Mara walked to the old pier.
Nobody had seen the boat since Sunday. She waited.
