
462620095 9268 52 2 2211
