# Bid Drop Explainer

An HTTP service that searches an ad exchange's auction totals for the few traffic segments that best
explain a sudden change in revenue.
