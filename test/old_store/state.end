
2589558020 12167 27 2 4326
