# Neither Tractor Will Reverse

Negotiate a narrow lane with a farmer who says everything indirectly.
