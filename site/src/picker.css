.picker { cursor: crosshair }
