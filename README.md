# Juries of Buyers and Sellers

An HTTP service in which experienced members of a secondhand marketplace decide its disputes.
