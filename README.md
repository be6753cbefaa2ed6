# framefit

Fits a decorated frame to any size, by keeping, stretching or repeating marked bands of its artwork.
