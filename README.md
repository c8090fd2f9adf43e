# Critical K-Factor Register

An HTTP service that stores the terrain profiles of point-to-point microwave links.
