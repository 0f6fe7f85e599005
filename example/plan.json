{
  "boxes": [
    {
      "number": 1,
      "at": {
        "east_cm": 0,
        "north_cm": 0
      },
      "landing_radius_cm": 1000,
      "sockets": 12
    },
    {
      "number": 2,
      "at": {
        "east_cm": 0,
        "north_cm": -9000
      },
      "landing_radius_cm": 1000,
      "sockets": 12
    }
  ],
  "anchors": [
    {
      "number": 1,
      "at": {
        "east_cm": 9000,
        "north_cm": 4000
      },
      "landing_radius_cm": 1000,
      "year": 2027,
      "cable": {
        "box": 1,
        "socket": 1,
        "length_cm": 12000,
        "course": {
          "bends": [],
          "loops": [
            {
              "count": 3,
              "side": "left"
            }
          ]
        }
      }
    },
    {
      "number": 2,
      "at": {
        "east_cm": 18000,
        "north_cm": 0
      },
      "landing_radius_cm": 1000,
      "year": 2027,
      "cable": {
        "box": 1,
        "socket": 2,
        "length_cm": 22000,
        "course": {
          "bends": [],
          "loops": [
            {
              "count": 4,
              "side": "right"
            }
          ]
        }
      }
    },
    {
      "number": 3,
      "at": {
        "east_cm": 9000,
        "north_cm": -13000
      },
      "landing_radius_cm": 1000,
      "year": 2027,
      "cable": {
        "box": 2,
        "socket": 1,
        "length_cm": 12000,
        "course": {
          "bends": [],
          "loops": [
            {
              "count": 3,
              "side": "right"
            }
          ]
        }
      }
    },
    {
      "number": 4,
      "at": {
        "east_cm": 12000,
        "north_cm": -4000
      },
      "landing_radius_cm": 1000,
      "year": 2028,
      "cable": {
        "box": 2,
        "socket": 2,
        "length_cm": 15000,
        "course": {
          "bends": [],
          "loops": [
            {
              "count": 3,
              "side": "left"
            }
          ]
        }
      }
    },
    {
      "number": 5,
      "at": {
        "east_cm": 21000,
        "north_cm": 6000
      },
      "landing_radius_cm": 1000,
      "year": 2028,
      "cable": {
        "box": 2,
        "socket": 3,
        "length_cm": 30000,
        "course": {
          "bends": [
            {
              "east_cm": 14000,
              "north_cm": -7500
            }
          ],
          "loops": [
            {
              "count": 3,
              "side": "right"
            },
            {
              "count": 0,
              "side": "left"
            }
          ]
        }
      }
    },
    {
      "number": 6,
      "at": {
        "east_cm": 23000,
        "north_cm": -11000
      },
      "landing_radius_cm": 1000,
      "year": 2029,
      "cable": {
        "box": 1,
        "socket": 3,
        "length_cm": 29000,
        "course": {
          "bends": [],
          "loops": [
            {
              "count": 4,
              "side": "left"
            }
          ]
        }
      }
    }
  ]
}
