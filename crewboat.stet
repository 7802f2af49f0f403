// Directs a boat that leaves technicians on offshore wind turbines and fetches them again.
