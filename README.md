# Kiosk Menu Batch Check

An HTTP service that checks a batch of menu changes against each restaurant's equipment and
exclusions, and commits it to the restaurants that pass.
